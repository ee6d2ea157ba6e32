// The trade's words. Any word that isn't here is taken for part of a range's name.

pub type Role = kind | color | strength | degree | generic | filler

// Each line has a role, and then words. Those joined by = mean the same as the first of them.
// A `generic` word only says that a product is a color or a developer.
const lines: List<(Role, Str)> = [
  (:kind, "shampoo=shampoos=shamp=shmp=shp=sham conditioner=conditioners=cond=condit=cnd"),
  (:kind, "mask=masque=msk treatment=treat=trt=trtmt serum oil balm lotion=ltn gel wax paste clay"),
  (:kind, "mousse foam spray=spry hairspray mist pomade perm neutralizer=neutraliser toner"),
  (:kind, "bleach=lightener powder=pwd=pdr remover polish=varnish gloves=glove foil=foils"),
  (:kind, "leave dry"),
  (:generic, "color=colour=col=clr=colors=colours=haircolor=haircolour cream=creme=crm dye tint"),
  (:generic, "permanent developer=dev=devel=oxidant=oxydant=oxidizer=oxidiser=peroxide emulsion"),
  (:color, "black=blk brown=brn=brunette blonde=blond=bld=blnd red copper=cop golden=gold=gld"),
  (:color, "ash=ashy violet=vio=viol purple mahogany=mahog auburn chestnut chocolate=choc beige"),
  (:color, "natural=nat neutral pearl silver grey=gray white platinum blue green yellow orange"),
  (:color, "pink rose coral peach lilac lavender plum burgundy cherry ruby crimson scarlet"),
  (:color, "magenta fuchsia teal turquoise emerald sapphire indigo navy mint lime amber"),
  (:color, "bronze caramel honey mocha espresso coffee sand champagne ivory nude clear"),
  (:color, "graphite charcoal steel smoky=smokey warm cool pastel neon"),
  (:color, "light=lt=lgt lightest dark=dk=drk darkest medium=med"),
  (:strength, "mild gentle soft normal regular strong=forte firm flexible resistant maximum=max"),
  (:degree, "extra=xtra very ultra super"),
  (
    :filler,
    "the a an and of for with in by x no nr shade hair new improved size bottle=bottles=btl",
  ),
  (:filler, "tube=tubes jar tub can each ea pack pk box case professional=professionals=prof"),
]

pub data Term { word: Text, role: Role }

const terms: Map<Text, Term> = index_terms()

fn index_terms() -> Map<Text, Term> {
  var index = Map<Text, Term>()
  for (role, line) in lines {
    for group in line.words() {
      (usual, _) = group.cut('=')
      for spelling in group.split('=') { index[spelling] = Term { word: usual, role } }
    }
  }

  index
}

// Returns the usual spelling of a word.
pub fn usual(word: Str) -> Text { terms.get(word)?.word else Text(word) }

pub fn role(word: Str) -> Role? { terms.get(word)?.role }

// A shampoo or a conditioner seldom has a shade, so more of its numbers are taken for pack counts.
pub fn is_wash(word: Str) -> Bool {
  terms.get(word) is some(term) and term.word is "shampoo" | "conditioner"
}

pub fn is_developer(word: Str) -> Bool {
  terms.get(word) is some(term) and term.word == "developer"
}

// Whether the word says that a number after it names a shade or a product, as in No. 7.
pub fn announces_number(word: Str) -> Bool { word is "no" | "nr" | "number" | "shade" }

// Whether the word is part of a strength that follows it, as in "mega strong" or "low hold".
// Elsewhere, most of these are just words in a name.
pub fn qualifies_strength(word: Str) -> Bool {
  role(word) == :degree or word is "x" | "xx" | "mega" | "low" | "high" | "extreme" | "ultimate"
}

// A number that's written as a word.
pub table figures(word: Str) -> Str? {
  "quarter" => "0.25"
  "half"    => "0.5"
  "one"     => "1"
  "two"     => "2"
  "three"   => "3"
  "four"    => "4"
  "five"    => "5"
  "six"     => "6"
  "seven"   => "7"
  "eight"   => "8"
  "nine"    => "9"
  "ten"     => "10"
  "eleven"  => "11"
  "twelve"  => "12"
  else      => none
}

// The parts of a shade's name, in their usual order, as in "very light ash blonde".
pub type ColorPart = degree | depth | tone | base

pub fn color_part(word: Str) -> ColorPart {
  match word {
    "light" | "lightest" | "medium" | "dark" | "darkest" => :depth
    "blonde" | "brown" | "black" => :base
    else => if role(word) == :degree { :degree } else { :tone }
  }
}

expect usual("masque") == "mask" and usual("majirel") == "majirel"
expect role("colour") == :generic and role("majirel") is none
