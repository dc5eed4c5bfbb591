// A sketch of Iceland's four old quarters, drawn by hand.

pub const width = 480
pub const height = 332

// `x` and `y` are where the quarter's name goes.
pub table Quarter | region: Str  | outline: Str  | x: Int | y: Int {
  west            | "Vesturland" | west_outline  | 142    | 172
  north           | "Norðurland" | north_outline | 271    | 132
  east            | "Austurland" | east_outline  | 391    | 190
  south           | "Suðurland"  | south_outline | 199    | 237
}

const west_outline = """
  118,207 106,215 97,200 99,184 76,182 55,180 44,188 32,187 27,174 42,171 59,165 82,154 97,158
  123,159 125,142 110,150 91,145 106,129 125,117 106,118 102,107 80,109 63,110 47,117 32,121
  7,112 17,99 36,108 25,82 51,97 61,86 36,75 51,74 38,59 47,54 53,43 72,57 95,75 95,55 74,42
  91,36 65,27 74,16 96,17 108,34 125,45 142,60 133,67 144,72 140,92 125,86 142,104 140,117
  148,120 153,147 173,167 199,182 157,202
  """

const north_outline = """
  153,147 154,119 160,104 170,93 176,110 187,94 181,57 195,50 212,77 216,88 224,87 222,57 237,54
  247,43 260,57 273,74 280,96 280,72 271,46 288,48 302,64 313,52 321,41 330,50 347,44 349,30
  345,12 368,9 381,24 381,39 396,46 389,72 368,112 351,172 309,197 250,182 199,182 173,167
  """

const east_outline = """
  396,46 412,25 430,24 410,37 404,52 423,57 427,67 417,90 438,84 444,100 461,104 470,112 466,129
  455,135 470,137 474,154 465,162 448,159 465,172 453,186 440,197 431,207 429,222 412,237
  396,237 376,246 360,259 341,282 317,284 292,292 288,307 275,316 252,323 235,322 224,316
  237,282 283,242 309,197 351,172 368,112 389,72
  """

const south_outline = """
  224,316 207,309 190,309 173,292 154,280 142,276 127,280 106,278 85,282 84,254 93,264 112,257
  116,247 125,244 118,237 140,224 111,231 116,217 118,207 157,202 199,182 250,182 309,197
  283,242 237,282
  """
