// The books that everyone writes afterward, from what really happened to them.
import ../rules/acts { Act }
import ../rules/chronicle { Deed, Precaution }
import ../rules/jaw { Tooth }
import ../rules/leaks { leaks }
import ../rules/reign { Reign }
import ./cast
import ./crises
import ./evidence
import ./narration { account, one_of }

// The king's own book has no `author`.
pub data Memoir { title: Text, author: Tooth?, paragraphs: List<Text> }

type Genre = accusation | grievance | alibi | inside_story | gloat | survival

// The accusers' books come first, then those of everyone else who held office, and the king's last.
pub fn library(reign: Reign) -> List<Memoir> {
  accusers = reign.accusers()
  authors = (reign.jaw.shed + reign.jaw.cabinet()).sorted_by(tooth => not accusers.has(tooth))
  var books = List<Memoir>(), genres = List<Genre>()
  for author in authors {
    fate = reign.chronicle.departure(author)?.deed
    genre: Genre = if accusers.has(author) { :accusation } else { genre_of(fate) }
    books.push(memoir(reign, author, genre, genres.count(it => it == genre)))
    genres.push(genre)
  }

  books + [royal_memoir(reign)]
}

table genre_of(fate: Deed?) -> Genre {
  some(:scapegoated) => :grievance
  some(:framed)      => :alibi
  some(:swallowed)   => :inside_story
  some(:gilded)      => :gloat
  else               => :survival
}

// `rivals` is how many books of this genre are on the shelf already.
fn memoir(reign: Reign, author: Tooth, genre: Genre, rivals: Int) -> Memoir {
  choice = Int(reign.seed()) + rivals
  title = one_of(titles(genre), choice) + ", Again".repeat(rivals / titles(genre).size)
  var ending = fall(reign, author) + dental_history(reign, author)
  if genre == :accusation { ending += " {accusation(reign)}" }
  ending += " {one_of(last_words(genre), choice)}"
  Memoir {
    title,
    author,
    paragraphs: [rise(reign, author), education(reign, author), career(reign, author), ending],
  }
}

fn rise(reign: Reign, author: Tooth) -> Text {
  office = cast.office(author.post)
  vacancy = reign.chronicle.departure(Tooth { ..author, number: author.number - 1 })
    else return "I was {office} from the first day, with nobody in front to serve as a warning."

  "I became {office} in week {vacancy.week}, having watched from an inch away as the King {account(reign, vacancy)}."
}

fn education(reign: Reign, author: Tooth) -> Text {
  straws = reign.chronicle.events.filter_map(event => {
    lesson = try event.deed.lesson
    if reign.chronicle.last_straw(author, lesson) == event { (lesson, event) } else { none }
  })

  if straws.is_empty() {
    return "I took no precautions. He had such a wide smile, and I was part of it."
  }

  straws
    .map(((precaution, event)) => {
      victim = if event.minister == author {
        "me"
      } else {
        cast.surname(reign.seed(), event.minister)
      }

      "After what happened to {victim} in week {event.week}, {habit_learned(precaution)}"
    })
    .join(" ")
}

table habit_learned(precaution: Precaution) -> Str {
  :written_orders => "I would not pass the salt without a written order."
  :copies         => "I copied everything, including the menus."
  :hiding         => "I resolved that the King would never hear bad news from me."
}

// An author tells of every disaster that they still have buried, or else of their last crisis.
fn career(reign: Reign, author: Tooth) -> Text {
  handled = reign.acts.filter(act => act.handler == author)
  last = handled.last() else return "I was never asked to do anything, and I stand by that record."
  buried = handled.filter(act => act.is_buried())
  if buried.is_empty() { return anecdote(reign, last) }
  buried.map(act => anecdote(reign, act)).join(" ")
}

fn anecdote(reign: Reign, act: Act) -> Text {
  (affair, plan) = (crises.affair(reign, act), crises.plan_of(reign, act))
  sequel = match act.outcome {
    :triumph => "“{plan.triumph},” said the papers. Nobody was more surprised than I."
    :disaster => "Readers may recall the headline, “{plan.disaster}.”"
    :exposed => "I called it a triumph, and so it was until the headline “{plan.disaster}.”"
    :confessed => "I called it a triumph, and he went and told the papers: “{plan.disaster}.”"
    :buried | :found => "I can now reveal that the headline should have been “{plan.disaster}.”"
  }

  "During {affair}, his exact words were “{plan.order}.” {sequel}"
}

fn fall(reign: Reign, author: Tooth) -> Text {
  event = reign.chronicle.departure(author) else return "I was still in office when he fell."
  fate = match event.deed {
    :swallowed => "swallowed"
    :gilded => "dipped in gold"
    else => "spat out"
  }

  text = "In week {event.week} I was {fate} over {crises.affair(reign, reign.act(event.act_week))}."
  files = leaks(reign, event)
  if files == 0 {
    text
  } else {
    "{text} I left with my files on {files.with_noun("disaster", "disasters")}."
  }
}

// Each sentence starts with a space, since most authors have none.
fn dental_history(reign: Reign, author: Tooth) -> Text {
  flossings = reign.chronicle.weeks_of(:flossed, author)
  cappings = reign.chronicle.weeks_of(:capped, author)
  var text = ""
  if not flossings.is_empty() {
    text += " I had been flossed in {evidence.weeks(flossings)}, which is why the early chapters are blank."
  }

  if not cappings.is_empty() {
    text += " In {evidence.weeks(cappings)} I was capped in gold, and found that I had never kept any papers."
  }

  text
}

// Returns the disaster that's on the last front page.
fn fatal_act(reign: Reign) -> Act {
  reign.downfall() else panic("memoirs are only written once a reign is over")
}

fn accusation(reign: Reign) -> Text {
  fatal = fatal_act(reign)
  paper = if fatal.is_written { "a copy of the signed order" } else { "minutes of it" }
  "The disaster that finished him was {crises.affair(reign, fatal)}, in week {fatal.week}, and I have {paper}."
}

fn royal_memoir(reign: Reign) -> Memoir {
  disasters = reign.acts.count(act => act.is_known_disaster())
  triumphs = reign.acts.size - disasters
  fatal = fatal_act(reign)
  paragraphs: List<Text> = [
    "I reigned for {reign.week} weeks. In that time I achieved {triumphs.with_noun("triumph", "triumphs")}, while {disasters.with_noun("disaster", "disasters")} occurred.",
    "It is said that I went through {reign.jaw.shed.size.with_noun("minister", "ministers")}. My dentist assures me that this is normal.",
    "I have no recollection of {crises.affair(reign, fatal)}. If I said “{crises.plan_of(reign, fatal).order},” it was plainly meant as a question.",
    "A shark cannot go backward, and I have always taken this to include apologizing.",
  ]
  Memoir { title: "Let Down by My Teeth", author: none, paragraphs }
}

fn titles(genre: Genre) -> List<Text> {
  match genre {
    :accusation => ["The Whole Tooth", "Nothing but the Tooth", "See Appendix B", "Carbon Dated"]
    :grievance => [
      "Only Obeying Orders",
      "Great Expectorations",
      "His Full Confidence",
      "Once Bitten",
      "A Farewell to Gums",
      "Rinse and Spit",
      "The Fall Guy",
      "Pulled",
      "Long in the Truth",
      "Decline and Floss",
    ]
    :alibi => [
      "I Wasn’t Even There",
      "The Wrong Tooth",
      "Not My Department",
      "An Innocent Bicuspid",
      "Collateral Dentistry",
      "Why Me?",
      "Adjacent to History",
      "I Was at Lunch",
      "Guilt by Occlusion",
      "Nearest to Hand",
    ]
    :inside_story => [
      "The Inside Story",
      "Gut Feelings",
      "The Corridors of Power",
      "A Minister’s Digest",
      "In the Belly of the Boss",
      "This Too Shall Pass",
    ]
    :gloat => ["Gilt Without Guilt", "Failing Upward", "My Golden Years"]
    :survival => [
      "By the Skin of Myself",
      "Still Attached",
      "Keeping My Head Down",
      "Deep Roots",
      "I Always Had Doubts",
    ]
  }
}

fn last_words(genre: Genre) -> List<Text> {
  match genre {
    :accusation => [
      "The relevant page is reproduced on the cover, and on a range of mugs.",
      "I take no pleasure in his fall, beyond the advance.",
    ]
    :grievance => [
      "I am not bitter, as the next nine chapters will show.",
      "I gave that mouth the best enamel of my life.",
      "They say that his tongue still goes to the gap.",
    ]
    :alibi => [
      "I have since read up on it, and it does sound dreadful.",
      "If anyone knows what I did, please write care of the publisher.",
      "My only crime was to be loose.",
    ]
    :inside_story => [
      "This book was dictated through a gill.",
      "I share an office with a license plate.",
      "I expect to re-enter public life shortly, and would rather not discuss how.",
    ]
    :gloat => [
      "I now sit on eleven boards, most of them from shipwrecks.",
      "Not a day goes by when I think about it.",
    ]
    :survival => [
      "Privately, I opposed everything.",
      "I look forward to serving whoever is next with the same conviction.",
      "I had been meaning to resign for some time.",
    ]
  }
}
