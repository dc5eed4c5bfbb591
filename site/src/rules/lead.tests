import ./helpers { mixed, unmixed }

fn lead_of(north: Crossing, south: Crossing, west: Crossing = :no_evidence) -> Lead {
  lead_between(unmixed(north), unmixed(south), west: unmixed(west))
}

fn lead_between(north: Turning, south: Turning, west: Turning = unmixed(:no_evidence)) -> Lead {
  lead([
    Turn { region: "North", turning: north },
    Turn { region: "South", turning: south },
    Turn { region: "West", turning: west },
  ])
}

test "the earliest region leads by its distance from the next" {
  expect lead_of(:dated(1450), :dated(1400), west: :dated(1420)) == :led("South", 20)
}

test "a tie has no leader" {
  expect lead_of(:dated(1400), :dated(1400), west: :dated(1420)) == :unclear
}

test "a region that may have turned earlier, unseen, leaves the lead unclear" {
  expect lead_of(:dated(1400), :in_gap(1390, 1450)) == :unclear
  expect lead_of(:dated(1400), :before_evidence(1500)) == :unclear
  expect lead_of(:dated(1400), :not_reached(1350)) == :unclear
}

test "a region can lead without a date" {
  expect lead_of(:in_gap(1350, 1389), :dated(1400)) == :led("North", 10)
  expect lead_of(:before_evidence(1300), :not_reached(1399), west: :in_gap(1450, 1499))
    == :led("North", 100)
}

test "no region leads unless some region was seen to turn" {
  south = Turning { crossing: :not_reached(1399), is_mixed: each(false, true) }
  expect lead_between(unmixed(:before_evidence(1300)), south) == :unclear
}

test "a mixed region never leads, and is a rival by the end of the evidence that it lies at" {
  expect lead_between(mixed(:before_evidence(1300)), unmixed(:dated(1400))) == :unclear
  expect lead_between(unmixed(:dated(1400)), mixed(:not_reached(1499))) == :led("North", 100)
}

test "one region has nobody to lead" {
  expect lead_of(:dated(1400), :no_evidence) == :too_few_regions
}
