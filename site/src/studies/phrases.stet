// The names and clauses from which quotations are invented. The spelling is modern, apart from the
// word under study, which goes where a clause has an underscore.

pub data Clause { icelandic: Text, english: Text }

fn clause(icelandic: Str, english: Str) -> Clause { Clause { icelandic, english } }

pub const about_a_man: List<Clause> = [
  clause("Þar kom _ að kveldi", "A man came there at evening"),
  clause("Sá _ bjó undir fjallinu", "That man lived under the mountain"),
  clause("Gamall _ stóð í dyrum", "An old man stood in the doorway"),
  clause("Einn _ komst af", "One man survived"),
  clause("Þá gekk _ á land", "Then a man went ashore"),
  clause("Norðan kom _ með bréf", "A man came from the north with a letter"),
  clause("Enginn _ fór til þings", "No man went to the assembly"),
  clause("Þá reið _ í hlað", "Then a man rode into the yard"),
  clause("Hver _ galt tíund", "Every man paid the tithe"),
  clause("Þar týndist _ í ánni", "A man was lost there in the river"),
]

pub const about_myself: List<Clause> = [
  clause("Þá reið _ til þings", "Then I rode to the assembly"),
  clause("Þetta bréf ritaði _ heima", "I wrote this letter at home"),
  clause("Þar sá _ skip á firðinum", "There I saw a ship in the fjord"),
  clause("Síðan fór _ yfir heiðina", "Afterward I crossed the heath"),
  clause("Jörðina seldi _ biskupi", "I sold the farm to the bishop"),
  clause("Kirkjunni gaf _ tvær kýr", "I gave the church two cows"),
  clause("Þá sögu heyrði _ fyrst", "I first heard that story"),
  clause("Þar beið _ byrjar", "There I waited for a fair wind"),
  clause("Skuldina galt _ að fullu", "I paid the debt in full"),
]

pub const about_ourselves: List<Clause> = [
  clause("Þá riðum _ allir til þings", "Then we all rode to the assembly"),
  clause("Síðan rerum _ til fiskjar", "Afterward we rowed out to fish"),
  clause("Þar sáum _ eld í fjallinu", "There we saw fire in the mountain"),
  clause("Féð rákum _ á fjall", "We drove the sheep to the hills"),
  clause("Þá komum _ í kaupstað", "Then we came to the trading post"),
  clause("Heyið bárum _ í hlöðu", "We carried the hay to the barn"),
  clause("Þar gistum _ þrjár nætur", "We lodged there for three nights"),
  clause("Bréfið sendum _ konungi", "We sent the letter to the king"),
  clause("Ána fórum _ á ís", "We crossed the river on the ice"),
]

pub const endings: List<Clause> = [
  clause(" um Jónsmessu", " at midsummer"),
  clause(" á því sama ári", " in that same year"),
  clause(" um haustið", " in the autumn"),
  clause(" fyrir jól", " before Yule"),
  clause(", sem fyrr er ritað", ", as is written above"),
  clause(", og eru vottar að því", ", and there are witnesses to it"),
  clause(", en hafís lá fyrir landi", ", while sea ice lay off the coast"),
  clause(", og var þá hart í ári", ", and times were hard then"),
  clause(", sem margir vita", ", as many know"),
  clause(", og þótti það tíðindi", ", and that was thought news"),
]

const men = "Ari Árni Bjarni Björn Brandur Egill Einar Eiríkur Gísli Grímur Guðmundur Halldór Haukur Ketill Loftur Magnús Oddur Ólafur Ormur Páll Sigurður Snorri Sveinn Teitur Þórður Þorleifur"
const women = "Guðrún Halldóra Helga Ingunn Margrét Ólöf Solveig Steinunn"
const fathers = "Arnórs Ásgríms Bárðar Böðvars Eyjólfs Finns Gunnars Hákonar Hrafns Illuga Jóns Kolbeins Narfa Runólfs Skúla Sturlu Tómas Vigfús Þorkels Ögmundar"

pub fn all_names() -> List<Text> {
  var names = List<Text>()
  for father in fathers.split(' ') {
    for name in men.split(' ') { names.push("{name} {father}son") }
    for name in women.split(' ') { names.push("{name} {father}dóttir") }
  }

  names
}
