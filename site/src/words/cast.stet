// The teeth's names and offices.
import ../rules/jaw { Post, Tooth }

pub table Rank | prefix: Str {
  sir          | "Sir"
  dame         | "Dame"
  doctor       | "Dr."
  lord         | "Lord"
  lady         | "Lady"
}

// There's a prime number of these, so that any stride visits them all before it repeats one.
const surnames: List<Text> = """
  Molar Cuspid Plaque Tartar Dentine Floss Overbite Gumley Fang Pulp Cavity Bracewell Enamel Gnash
  Chomping Rootwell Bridgework Veneer Fillingham Amalgam Abscess Rinse Gargle Bristle Minty Tusk
  Snaggle Nibbs Grindley Chatter Munchley Gnawton Crunch Drill Wobble Twinge Socket Palate Uvula
  Mandible Lockjaw Gristle Toffee Nougat Pliers Ivory Buckley Canine Incisor Wisdom Fluoride
  Novocaine Spittoon Retainer Denture Caries Gingiva Bicuspid Chewsbury Tonsil Swill
  """.replace("\n", " ")
  .split(' ')
  .list()
  .map(word => "{word}")

fn place_in_cast(tooth: Tooth) -> Int { tooth.number * Post.all.size + Int(tooth.post) }

fn family(seed: u32, tooth: Tooth) -> Int {
  stride = 1 + Int(seed) % (surnames.size - 1)
  (Int(seed) + place_in_cast(tooth) * stride) % surnames.size
}

pub fn rank(seed: u32, tooth: Tooth) -> Rank { Rank.all[family(seed, tooth) % Rank.all.size] }

// When the surnames run out they pass to heirs, so that no dismissed minister seems to come back.
pub fn surname(seed: u32, tooth: Tooth) -> Text {
  name = surnames[family(seed, tooth)]
  match place_in_cast(tooth) / surnames.size {
    0 => name
    1 => "{name} II"
    2 => "{name} III"
    generation => "{name} No. {generation + 1}"
  }
}

pub fn full_name(seed: u32, tooth: Tooth) -> Text {
  "{rank(seed, tooth).prefix} {surname(seed, tooth)}"
}

// Returns a list such as "Molar, Floss and Gumley".
pub fn roll_call(seed: u32, teeth: [Tooth], last_link: Str = "and") -> Text {
  series(teeth.map(tooth => surname(seed, tooth)), last_link)
}

pub fn series(names: [Text], last_link: Str) -> Text {
  if names.size < 2 { return names.join("") }
  "{names[..names.size - 1].join(", ")} {last_link} {names[names.size - 1]}"
}

pub table office(post: Post) -> Str {
  :treasury => "Chancellor of the Treasury"
  :defense  => "Minister of Defense"
  :tides    => "Minister for Tides"
  :food     => "Minister of Food"
  :surface  => "Minister for Surface Affairs"
}
