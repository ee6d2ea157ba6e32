// Draws shades and strengths, writes them as the two lists might, and sees which of them pair.
import ./description { Stated }
import ./samples { paired }

// One product, as each list describes it.
data Written { was: Text, now: Text }

fn unchanged(text: Str) -> Written { Written { was: text, now: text } }

// Each product pairs with its own successor although the codes are swapped. If the two differ, they
// don't share a row even when there's nothing else to pair them with.
fn expect_told_apart(first: Written, second: Written, are_same: Bool = false) {
  alone = paired(["A {first.was}"], ["A {second.now}"])
  expect (first, second, alone) == (first, second, if are_same { "A=A" } else { "+A -A" })
  if are_same { return }
  swapped = paired(["A {first.was}", "B {second.was}"], ["A {second.now}", "B {first.now}"])
  expect (first, second, swapped) == (first, second, "A=B B=A")
}

// Shades with a number

// There are few of each, and they're easily confused, as 1.1 is with 11, or 7.1 with 7.10 and 7.01.
const levels: List<Str> = ["1", "7", "10", "11", "12"]
const tones: List<Str> = ["", "0", "00", "1", "01", "10", "11", "7", "43", "34"]
const marks: List<Str> = [".", "/", "-", ",", "–"]

type Fifth = Int where 0 <= it < 5
type Tenth = Int where 0 <= it < 10
data Numbered { level: Fifth, tone: Tenth }

fn Numbered.text(self, mark: Str) -> Text {
  if @tone == 0 { levels[@level] } else { "{levels[@level]}{mark}{tones[@tone]}" }
}

// A ? stands for the shade.
fn Numbered.written(self, layout: Str, old_mark: Fifth, new_mark: Fifth) -> Written {
  Written {
    was: layout.replace("?", @text(marks[old_mark])),
    now: layout.replace("?", @text(marks[new_mark])).upper_ascii(),
  }
}

const layouts: List<Str> = [
  "Lumina ?",
  "Lumina ? 60ml",
  "Lumina 60ml ?",
  "? Lumina 60g",
  "Lumina No.? 2oz",
  "Lumina #? 2 fl oz",
  "Lumina (?) 60ml",
  "Lumina ?/60ml",
  "Lumina ?-60ml",
  "Lumina ? 12 x 60ml",
  "Lumina 12 x ? 60ml",
  "Lumina ? 60ml x 12",
  "Lumina ? Ash Blonde 60ml",
  "Lumina ?N 60ml",
  "Lumina Colour Cream ? 6% 60ml",
]

// Returns a shade that differs from this one only in its level, and one only in its tone.
fn Numbered.neighbors(self, other: Numbered) -> List<Numbered> {
  [Numbered { ..self, level: other.level }, Numbered { ..self, tone: other.tone }]
}

test "numbered shades pair only with their own, in any two spellings" (
  shade: Numbered,
  other: Numbered,
  old_mark: Fifth,
  new_mark: Fifth,
) {
  set_time_limit(120s)
  for rival in [shade, other] + shade.neighbors(other) {
    for layout in layouts {
      expect_told_apart(
        shade.written(layout, old_mark, new_mark),
        rival.written(layout, old_mark, new_mark),
        are_same: shade == rival,
      )
    }
  }
}

test "a shade isn't lost to a unit that follows it" (
  shade: Numbered,
  other: Numbered,
  mark: Fifth,
) {
  set_time_limit(120s)
  for rival in [shade, other] + shade.neighbors(other) {
    for layout in ["? Lt Brown 60ml"[..], "? Lt Ash Blonde", "? G 60ml", "?G 2oz", "?GR 12x60ml"] {
      // This is a liter, since no shade of level 1 is light.
      if layout.contains("Lt") and [shade, rival].any(one => one.text(".") == "1") { continue }
      expect_told_apart(
        shade.written("Lumina {layout}", 0, mark),
        rival.written("Lumina {layout}", 0, mark),
        are_same: shade == rival,
      )
    }
  }
}

test "a shade isn't lost to a size that's joined to it" (
  shade: Numbered,
  other: Numbered,
  mark: Fifth,
) {
  set_time_limit(120s)
  for rival in [shade, other] + shade.neighbors(other) {
    for size in ["/2oz"[..], "-2 fl oz", "/1.7oz", "/1L"] {
      outcome =
        paired(["A Lumina {shade.text(".")}{size}"], ["A Lumina {rival.text(marks[mark])}{size}"])
      expect (size, outcome)
        == (size, if shade == rival { "A?A:unclear_contents" } else { "+A -A" })
    }
  }
}

test "every letter and tone counts, whatever size or word follows" (
  shade: Numbered,
  other: Numbered,
  mark: Fifth,
) {
  set_time_limit(120s)
  for rival in [shade, other] + shade.neighbors(other) {
    // With no tones, 7,60ml may be a size, and 7 Volume a strength.
    if shade.tone == 0 or rival.tone == 0 { continue }
    for layout in ["Lumina ?,60ml"[..], "Lumina ?.60g", "Lumina ?,100ml", "Lumina ? Volume 60ml"] {
      (was, now) = (shade.written(layout, 0, mark).was, rival.written(layout, 0, mark).now)
      same = if layout.contains("Volume") { "A=A" } else { "A?A:unclear_contents" }
      expect (was, now, paired(["A {was}"], ["A {now}"]))
        == (was, now, if shade == rival { same } else { "+A -A" })
    }
  }
}

test "a tone that repeats its level isn't lost, even with spaces between them" {
  (level, mark) = (each(1..=12), each(" / ", " - ", " ", ":", "_"))
  expect paired(["A Lumina {level}{mark}{level} 60ml"], ["A Lumina {level} 60ml"]) == "+A -A"
  expect paired(["A Lumina {level}.1 ({level}/1) 60ml"], ["A Lumina {level}.1 60ml"]) == "A=A"
}

type Level = Int where 0 <= it <= 12
type SizeLikeTone = n | g | v | kg | cc | lb | l
data WrittenShade { level: Level, tone: SizeLikeTone }

fn WrittenShade.text(self) -> Text { "{@level}{@tone.name.upper_ascii()}" }

// A ? stands for the shade.
const tubes: List<Str> = [
  "? 60ml", "? 60g", "? 2oz", "? 2 fl oz", "? 6cl", "? 15ml", "? 250ml", "60ml ?", "?/60ml",
  "? 60ml 2oz", "? 12 x 60ml", "12 x ? 60ml", "? 60ml 6PK",
]

test "shades are kept apart, even if they're spelled like a size" (
  first: WrittenShade,
  second: WrittenShade,
) {
  if first == second { return }
  for tube in tubes {
    expect_told_apart(
      unchanged("Lumina {tube.replace("?", first.text())}"),
      unchanged("Lumina {tube.replace("?", second.text())}"),
    )
  }
}

// A shade's letters

test "a letter before a shade's number is part of the shade, even with a hyphen" {
  (first, second) = (each("", "D", "E", "L"), each("D", "E", "L"))
  hyphened = if first.is_empty() { "77" } else { "{first}-77" }
  expect paired(["A Igora {hyphened} 60ml"], ["A IGORA {second}{each("", "-")}77 60ML"])
    == if first == second { "A=A" } else { "+A -A" }
}

type Letter = u8 where 'A' <= it <= 'Z'
type Letters = List<Letter> where 1 <= it.size <= 2

fn text_of(letters: Letters) -> Text { letters.map(letter => "{Char(letter)}").join("") }

// Each of the codes is another shade.
fn expect_codes_apart(codes: [Text]) {
  for first in codes {
    for second in codes {
      expect_told_apart(
        Written { was: "Lumina {first} 60ml", now: "LUMINA {first} 60ML" },
        Written { was: "Lumina {second} 60ml", now: "LUMINA {second} 60ML" },
        are_same: first == second,
      )
    }
  }
}

// After a number, these say something else: a unit, a count, or a small word as in 2-in-1.
const not_tones: List<Str> = ["ML", "CL", "OZ", "LT", "PK", "PC", "CT"]
const small_words: List<Str> = ["IN", "OF", "BY", "NO", "EA", "XX", "LT", "DK"]

test "every letter joined to a shade's number counts" {
  tone = "{Char(each(u8('A')..=u8('Z')))}{Char(each(u8('A')..=u8('Z')))}"
  if not_tones.has(tone) or tone.ends_with("X") { return }
  expect (tone, paired(["A Lumina 7{tone} 60ml"], ["A Lumina 7 60ml"])) == (tone, "+A -A")
}

test "every letter of a shade's second tone counts" (second: Letters, mark: Fifth) {
  tone = text_of(second)
  if small_words.has(tone) or tone.ends_with("X") { return }
  expect_codes_apart(["7N", "7N{marks[mark]}{tone}", "7.1N {tone}", "7.1N"])
  if not not_tones.has(tone) { expect_codes_apart(["T18 {tone}", "T18"]) }
}

test "every letter of a high-lift shade counts" {
  (prefix, mark) = (each("UL", "HL", "SL", "SB"), each("-", " ", ""))
  endings = ["A"[..], "AA", "N", "N+", "NV", "V", "12", "12.1"]
  expect_codes_apart(endings.map(ending => "{prefix}{mark}{ending}") + ["12"])
  expect paired(["A Lumina {prefix}{mark}V 60ml"], ["B Lumina {prefix}-V 60ml"]) == "A=B"
}

test "no part of a shade's code is lost" {
  (first, second) = each(
    ("7N/A", "7N"),
    ("7N-B", "7N"),
    ("7FL", "7"),
    ("UL-A", "UL-V"),
    ("HL-12", "SB-12"),
    ("7.1 Volume", "7.10 Volume"),
  )
  expect_told_apart(unchanged("Lumina {first} 60ml"), unchanged("Lumina {second} 60ml"))
  expect paired(["A Lumina 7/1,60ml"], ["A Lumina 7/3,60ml"]) == "+A -A"
  expect paired(["A Lumina 7/1,60ml"], ["A Lumina 7/3,60ml", "B Lumina 7/1,60ml"])
    == "+A A?B:unclear_contents"
}

type Market = uk | us | eu

// A ? stands for the shade, and an M for the market.
const markets: List<Str> = [
  "lumina ? 60ml M",
  "lumina ?N 60ml (M)",
  "lumina ?/60ml M",
  "lumina ?G 2 fl oz - M",
  "lumina ? 12 x 60ml M",
  "lumina ? 60ml x 12 M M",
  "lumina ? 60ml N M",
  "lumina 60ml ?N M",
  "lumina ? ash 60ml M",
  "? 60ml M lumina",
]

test "after the size, UK, US and EU read as USA does" (shade: Numbered, market: Market) {
  for layout in markets {
    written = layout.replace("?", shade.text("."))
    expect (written, description.read(written.replace("M", market.name)).show())
      == (written, description.read(written.replace("M", "USA")).show().replace("usa", market.name))
  }
}

test "before the size, or joined to the number, those letters are still a tone" (market: Market) {
  for layout in ["Lumina 7N ? 60ml"[..], "Lumina 7N ?", "Lumina 60ml 7N?"] {
    expect description.read(layout.replace("?", market.name)).shade.number == "7n{market.name}"
  }
}

// Shades with a name

type Tone = red | violet | copper
type Tones = List<Tone> where 1 <= it.size <= 2

fn named(shade: Tones, level: Str) -> Written {
  words = shade.map(tone => tone.name).join(" ")
  Written {
    was: "Lumina {level} Dark {words} Brown 60ml",
    now: "LUMINA {level} BRN {words} DK 60ML",
  }
}

test "shades that are named by their tones pair only with their own" (shade: Tones, other: Tones) {
  for rival in [shade, other, Tones(shade.reversed())] {
    expect_told_apart(named(shade, ""), named(rival, ""), are_same: shade == rival)

    // After a number, a shorter name may be the same shade, less fully described.
    if shade.size == rival.size and Set.of(shade).size == Set.of(rival).size {
      expect_told_apart(named(shade, "7"), named(rival, "7"), are_same: shade == rival)
    }
  }
}

test "the order and the number of a shade's tones count" {
  expect_told_apart(unchanged("Lumina 7 Red Violet 60ml"), unchanged("Lumina 7 Violet Red 60ml"))
  expect_told_apart(unchanged("Lumina Red Red 60ml"), unchanged("Lumina Red 60ml"))
}

type Adjective = hot | poppy | pillarbox | atlantic
type Hue = pink | red | blue | plum
data NamedShade { adjective: Adjective?, hue: Hue }

fn NamedShade.text(self) -> Text { "{@adjective?.name else ""} {@hue.name}" }

test "named shades are kept apart, whether or not they say that they're dyes" (
  first: NamedShade,
  second: NamedShade,
) {
  if first == second { return }
  for sort in [""[..], "Dye", "Cream", "Semi-Permanent"] {
    for size in ["88ml"[..], "100g", "4oz", "6 x 88ml"] {
      expect_told_apart(
        unchanged("Directions {first.text()} {sort} {size}"),
        unchanged("Directions {second.text()} {sort} {size}"),
      )
    }
  }
}

// Percentages and volumes

type Tenths = Int where 1 <= it <= 180
type SmallLetter = u8 where 'a' <= it <= 'z'

fn percentage(tenths: Tenths, mark: Str) -> Text {
  if tenths % 10 == 0 { "{tenths / 10}%" } else { "{tenths / 10}{mark}{tenths % 10}%" }
}

test "strengths up to 18% are kept apart, whatever word follows" (
  first: Tenths,
  second: Tenths,
  letters: List<SmallLetter>,
) {
  if first == second { return }
  any_word = letters.map(letter => "{Char(letter)}").join("")
  for word in [any_word[..], "Extra", "Xtra Strong", "Free", "More", "Off", "Vegan", "Vol"] {
    for mark in ["."[..], ","] {
      expect_told_apart(
        unchanged("Oxyfix {percentage(first, mark)} {word} Creamy 1L"),
        unchanged("Oxyfix {percentage(second, mark)} {word} Creamy 1L"),
      )
    }
  }
}

// A peroxide's strength, which can be written exactly as a volume or as a percentage.
type Volume = Int where 1 <= it <= 60

// A V stands for the volume, and a P for the percentage.
const peroxides: List<Str> = [
  "P%", "P %", "P percent", "V vol", "Vvol.", "V-volume", "vol V", "vol. V", "P% V vol",
  "V vol (P%)", "vol P%", "strength P%", "strength V vol",
]

fn developer(spelling: Str, volume: Volume, mark: Str) -> Text {
  (whole, tenths) = (volume * 3 / 10, volume * 3 % 10)
  percent = if tenths == 0 { "{whole}" } else { "{whole}{mark}{tenths}" }
  "Oxyfix Developer {spelling.replace("V", "{volume}").replace("P", percent)} 1000ml"
}

test "a volume pairs only with its own percentage, in any two spellings" (
  volume: Volume,
  other: Volume,
  choice: u8,
) {
  set_time_limit(120s)
  old_spelling = peroxides[Int(choice) % peroxides.size]

  // 20 vol is 6%, so the nearest trap is 6 vol.
  for rival in [volume, other, Volume.of(volume * 3 / 10) else other] {
    for spelling in peroxides {
      [first, second] = [volume, rival].map(one => Written {
        was: developer(old_spelling, one, "."),
        now: developer(spelling, one, ",").upper_ascii(),
      }) else panic("there are two")

      expect_told_apart(first, second, are_same: volume == rival)
    }
  }
}

test "a percentage or a volume isn't taken for a level, nor a violet shade for a volume" {
  expect paired(["A Oxy Strength 6{each("%", " vol")} 1L"], ["A Oxy Strength 6 1L"]) == "+A -A"
  expect paired(["A Mousse Hold 3 Volume 1L"], ["A Volume Mousse Hold 3 1L"]) == "A=A"
  expect paired(["A Lumina 12.1 V 60ml"], ["A Lumina 12.10 V 60ml"]) == "+A -A"
  expect paired(["A Lumina 12.1 V 60ml"], ["A LUMINA 12/1V 60ML"]) == "A=A"
  expect paired(["A Oxy 13V 1L"], ["A Oxy 3.9% 1L"]) == "A=A"
}

// A ? stands for the volume.
const developers: List<Str> = [
  "Oxy Developer ?",
  "Oxy Developer ? Litre",
  "Oxy ? Gallon Peroxide",
  "OXY DEV ? LITER x 6",
  "Oxy Developer ? 1000ml",
  "Oxy Developer 5L ?",
  "Oxy Developer ?/1L",
  "Oxy Developer 6% ? Litre",
]

test "on a developer, Volume 20 and V20 read just as Vol 20 does" (volume: Volume) {
  // After any of them, the 1 of "1 Litre" is only a size.
  if volume == 1 { return }
  plain = "Vol {volume}"
  for written in ["Volume {volume}", "VOLUME: {volume}", "V{volume}", "v-{volume}", "V {volume}"] {
    for layout in developers {
      for stated in [Stated {}, Stated { range: "Oxy Developer" }] {
        text = layout.replace("?", written)
        expect (text, description.read(text, stated))
          == (text, description.read(layout.replace("?", plain), stated))
      }
    }

    expect description.read("Oxy Developer 1L", Stated { strength: written })
      == description.read("Oxy Developer {plain} 1L")
  }
}

test "before a developer's size, Volume is still a word of its name" {
  size = each("1L", "1 Litre", "900ml", "32 oz")
  expect description.read("Oxy Developer Volume {size}").name == ["oxy", "developer", "volume"]
}

// Strengths in words, letters and levels

type Degree = extra | very | ultra | super | mega
type Firmness = light | medium | soft | firm | strong | maximum | low | high | extreme
type Degrees = List<Degree> where it.size <= 2
data Hold { degrees: Degrees, firmness: Firmness }

// The price list spells some of the words another way. A ? stands for the strength.
fn Hold.written(self, layout: Str) -> Written {
  words = (@degrees.map(degree => Text(degree.name)) + [Text(@firmness.name)]).join(" ")
  short = words.replace("extra", "xtra").replace("maximum", "max").replace("medium", "med")
  Written {
    was: layout.replace("?", words),
    now: layout.replace("?", short.replace(" ", "-")).upper_ascii(),
  }
}

const sprays: List<Str> = [
  "Fixit Spray ? Hold 300ml",
  "Fixit ? Hold Gel",
  "? hold Fixit Wax 6 x 75ml",
  "Fixit Perm 100ml (? strength)",
]

test "strengths in words pair only with their own" (hold: Hold, other: Hold) {
  set_time_limit(120s)
  for rival in [
    hold,
    other,
    Hold { ..hold, degrees: other.degrees },
    Hold { ..hold, firmness: other.firmness },
  ] {
    for layout in sprays {
      expect_told_apart(hold.written(layout), rival.written(layout), are_same: hold == rival)
    }
  }
}

test "a word such as Mega is part of a strength only if it leads up to one" {
  more = each("Extra", "Extra Extra", "Mega", "X", "XX")
  expect paired(["A Fixit Spray {more} Strong 300ml"], ["A Fixit Spray Strong 300ml"]) == "+A -A"
  expect paired(["A Fixit Spray X-Strong"], ["A Fixit Spray Extra Strong"]) == "A=A"
  expect paired(["A Mega Shine Extra Light Blonde 60ml"], ["A Shine Mega Extra Lt Blonde 60ml"])
    == "A=A"
}

// Each layout has a ?, for any of the strengths that follow it.
const scales: List<(Str, Str)> = [
  ("Peel ? Extra Strong 100ml", "18%,20%,30%,35%,70%"),
  ("Peel ? Xtra Mild 100ml", "20%,30%"),
  ("Fixit Spray ? 300ml", "Strong,Strong+,Strong++,Extra Strong,Extra Strong+,Hold 3,Hold 3+"),
  ("Fixit Spray Strong Hold? 300ml", ",+,++"),
  ("Fixit Gel Hold: ? 100ml", "Extra,Ultra,Mega,Low,High,Very High,Extreme,Strong,Extra Strong"),
  ("Fixit Relaxer ? 450g", ",Mild,Regular,Super,Ultra,Extra,Super+"),
  ("Fixit ? Perm 100ml", ",A,B,C,F,N,I,II,III,Super,Extra"),
  ("Fixit Perm Lotion (?) 1L", "A,B,N,0,1,1A,1B"),
  ("Fixit Perm ? 8% 1L", ",A,B"),
  ("Oxy Vol ? Litre", "6,10,20,30,40"),
  ("Oxy Vol. ? Gallon", "10,20,30,40"),
]

test "any two strengths on one scale are told apart" {
  set_time_limit(120s)
  for (layout, scale) in scales {
    written = scale.split(',').map(strength => layout.replace("?", strength))
    for first in written {
      for second in written {
        expect_told_apart(
          Written { was: first, now: first.upper_ascii() },
          Written { was: second, now: second.upper_ascii() },
          are_same: first == second,
        )
      }
    }
  }
}

test "a strength isn't lost to the words around it" {
  (first, second) = each(
    ("Peel 30% Extra Strong 100ml", "Peel 40% Extra Strong 100ml"),
    ("Fixit Spray Strong+ 300ml", "Fixit Spray Strong 300ml"),
    ("Fixit Spray Hold: Extra 300ml", "Fixit Spray Hold: Ultra 300ml"),
    ("Fixit Relaxer Super 300ml", "Fixit Relaxer 300ml"),
    ("Fixit Perm A 100ml", "Fixit Perm B 100ml"),
    ("Oxy Vol 20 Litre", "Oxy Vol 30 Litre"),
  )
  expect_told_apart(unchanged(first), unchanged(second))
}

test "a word or a size beside a strength isn't drawn into it" {
  (was, now) = each(
    ("Fixit Spray Strong Hold Extra Shine", "Fixit Extra Shine Spray Strong Hold"),
    ("Fixit Plus Spray Strong", "Fixit+ Spray Strong"),
    ("Oxy 20 Vol 10 Litre", "Oxy 6% 10000ml"),
    ("Oxy Vol 20 Litre", "Oxy 6% 1000ml"),
    ("Vol 5 Litre Shampoo", "Vol Shampoo 5000ml"),
    ("Hydra Mask 300ml 33% Extra Free", "Hydra Mask 300ml"),
  )
  expect paired(["A {was}"], ["B {now}"]) == "A=B"
}

// A ? stands for a number that isn't a size.
const announced: List<Str> = [
  "Curl Perm No. ?",
  "Firm Hold Gel No.?",
  "Curl Perm Nº?",
  "Curl Perm Nr ?",
  "Curl Perm #?",
  "Fix Spray Hold ?",
  "Soft Touch Spray Hold: ?",
  "Fix 24 Hold ?",
  "Fix Spray 6 x Hold ?",
]

test "a number after No. or a bare Hold reads the same before Litre as before 1L" (number: Volume) {
  for layout in announced {
    for (word, size) in [("Litre", "1L"), ("LITER", "1L"), ("Gallon", "1 gal")] {
      front = layout.replace("?", "{number}")
      expect (front, description.read("{front} {word}"))
        == (front, description.read("{front} {size}"))
    }
  }
}

test "any other number before a liter is the size" (number: Volume, hold: Hold) {
  for written in [
    hold.written("Fix Gel ? Hold {number} Litre").now,
    "Fix Gel Strong+ Hold {number} Litre",
    "Fix Gel X-Hold {number} Litre",
    "Fix Gel Hold 3 {number} Litre",
    "Fix Gel Hold {number} Litres",
    "Fix Gel Hold {number}L",
    "Curl Perm No. {number} ltr",
    "Hydra Shampoo Salon Strength {number} Litre",
    "Hydra Shampoo Volume {number} Litre",
    "Oxy Developer 20 Volume {number} Litre",
    "Oxy Developer 20V {number} Litre",
  ] {
    expect (written, description.read(written).contents?.show()) == (written, "{number}000 ml")
  }

  expect description.read("Fix Gel {each("Hold", "No.")} 2.5 Litre").contents?.show() == "2500 ml"
}
