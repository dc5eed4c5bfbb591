// How the page measures, for anyone who has to defend a date that it gave.
import ../rules/census { fewest_votes, gap_years }
import ../rules/levels { end_level, start_level }
import ../rules/quotation { late_copy_years }
import ../rules/years { first_year, last_year }
import ../studies/dates { circa_years }

pub view Explanation() {
  <dl class="explanation">
    <Note title="A quotation counts once">
      "If its date is a range, it’s spread evenly over those years. "
      "One from 1400–1439 puts a quarter of itself in each decade. "
      "It’s never counted before it can have been composed, or after it must have been copied."
    </Note>
    <Note title="A writer has one vote">
      "It’s shared among their quotations, so two hundred weigh no more than two. "
      "You can give each quotation a vote instead, to see what that would do."
    </Note>
    <Note title="An anonymous manuscript is one writer">
      "Its unnamed quotations share one vote, and so do all those with no manuscript. "
      "A named writer stays one writer across manuscripts, "
      "but an anonymous scribe of two manuscripts has two votes."
    </Note>
    <Note title="An unplaced text has no region">
      "It counts for the country. It’s never listed or compared as a region, so it can’t lead."
    </Note>
    <Note title="A loose date is a range">
      "“c. 1350” reaches {circa_years} years each way, within {first_year}–{last_year}, and so does “ca.” or “um”. "
      "Before a range they change nothing. “1325-75” is 1325–1375, and “14th century” or “14. öld” is 1300–1399."
    </Note>
    <Note title="A form may have many spellings">
      "You mark each as older, newer or neither. A form is named by its spelling that the most writers use, "
      "or in a tie the first in the alphabet. A row marked neither is in the table and the download, "
      "but everything is measured as if it were deleted."
    </Note>
    <Note title="Late copies are set aside">
      "Scribes modernized as they went. A copy is late if it may have been made more than "
      "{late_copy_years} years after the text was composed."
    </Note>
    <Note title="Gaps aren’t bridged">
      "A gap is any {gap_years} years that hold fewer than {fewest_votes} writers’ votes. "
      "The curve stops there, smoothing never reaches across, and no date is given in it or drawn from it."
    </Note>
    <Note title="Crowded years are evened out">
      "Before smoothing, each year’s tally is divided by its crowd: the writers’ votes in the {gap_years} years "
      "centered on it, or {fewest_votes} if that’s fewer. Only years that its stretch of the curve takes in count. "
      "Where texts multiply suddenly, they still pull the date a few years toward them, "
      "and a writer in a thin period counts for more than one in a crowded period."
    </Note>
    <Note title="The band goes by writers">
      "It’s a 95% Wilson interval, whose sample is A × A ÷ B. A is the writers’ votes near each year, "
      "each divided by its crowd, and B is the same with the square of the crowd. "
      "Where the evidence is even, that’s just their votes. "
      "It allows for how few they are, but not for dates that are wrong, or for a crowd’s pull."
    </Note>
    <Note title="The turning point is at half">
      "The change is timed from {start_level}% to {end_level}%. Where the curve crosses a level more than once, "
      "the page takes the crossing that best splits the evidence. "
      "If the curve rises from below {start_level}% to {end_level}% or more, only the years of that rise are split. "
      "Far evidence can still hide a rise that’s less than that. "
      "A curve that rises to half, but is best split at an end of the evidence, is mixed, and isn’t dated."
    </Note>
  </dl>
}

view Note(title: Str, children: view()) {
  <div><dt>{title}</dt><dd>children()</dd></div>
}
