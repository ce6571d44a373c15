// Learns a dictionary's worth of English conjugations with copying, as an app does at every start.
import analogy

// The participle in -ing is only given where it isn't regular.
const irregular = """
  arise arose arisen, awake awoke awoken, bear bore borne, beat beat beaten,
  become became become, begin began begun beginning, bend bent bent, bet bet bet betting,
  bind bound bound, bite bit bitten, bleed bled bled, blow blew blown, break broke broken,
  breed bred bred, bring brought brought, build built built, burn burnt burnt, buy bought bought,
  catch caught caught, choose chose chosen, cling clung clung, come came come, cost cost cost,
  creep crept crept, cut cut cut cutting, deal dealt dealt, dig dug dug digging, do did done,
  draw drew drawn, dream dreamt dreamt, drink drank drunk, drive drove driven, eat ate eaten,
  fall fell fallen, feed fed fed, feel felt felt, fight fought fought, find found found,
  flee fled fled fleeing, fly flew flown, forbid forbade forbidden forbidding,
  forget forgot forgotten forgetting, freeze froze frozen, get got gotten getting,
  give gave given, go went gone, grow grew grown, hang hung hung, have had had, hear heard heard,
  hide hid hidden, hit hit hit hitting, hold held held, hurt hurt hurt, keep kept kept,
  kneel knelt knelt, know knew known, lay laid laid, lead led led, leave left left,
  lend lent lent, let let let letting, lie lay lain lying, light lit lit, lose lost lost,
  make made made, mean meant meant, meet met met, pay paid paid, put put put putting,
  read read read, ride rode ridden, ring rang rung, rise rose risen, run ran run running,
  say said said, see saw seen seeing, seek sought sought, sell sold sold, send sent sent,
  set set set setting, shake shook shaken, shine shone shone, shoot shot shot, show showed shown,
  shut shut shut shutting, sing sang sung, sink sank sunk, sit sat sat sitting,
  sleep slept slept, slide slid slid, speak spoke spoken, spend spent spent,
  spin spun spun spinning, stand stood stood, steal stole stolen, stick stuck stuck,
  strike struck struck, swear swore sworn, swim swam swum swimming, take took taken,
  teach taught taught, tear tore torn, tell told told, think thought thought, throw threw thrown,
  wake woke woken, wear wore worn, weave wove woven, weep wept wept, win won won winning,
  wind wound wound, write wrote written
  """

data Verb { base: Text, third: Text, past: Text, participle: Text, gerund: Text }

fn irregular_verb(entry: Str) -> Verb {
  parts = entry.words().list()
  [base, past, participle, ..] = parts else panic("a verb has three principal parts")
  third = match base {
    "have" => "has"
    "fly" => "flies"
    else => if base.ends_with("ch") or base.ends_with("o") { "{base}es" } else { "{base}s" }
  }

  gerund = if parts.get(3) is some(given) { "{given}" } else { "{base.trim_suffix("e")}ing" }
  Verb { base, third, past, participle, gerund }
}

const onsets = "b bl br ch cl cr d dr f fl g gr h j k l m n p pl r s sh sl st t tr w wh y"

// These 6,000 stand in for the regular verbs. The 1,800 that end in one consonant double it.
fn regular_verbs() -> List<Verb> {
  var verbs = List<Verb>()
  for prefix in ["", "re"] {
    for onset in onsets.words() {
      for vowel in "aeiou".chars {
        for coda in "b d g m n p ck lk mp nd nt rk rn sk st lt ft rl nk ll".words() {
          base = "{prefix}{onset}{vowel}{coda}"
          stem = if coda.size == 1 { base + coda } else { base }
          past = "{stem}ed"
          verbs.push(Verb { base, third: "{base}s", past, participle: past, gerund: "{stem}ing" })
        }
      }
    }
  }

  verbs
}

fn conjugation(verb: Verb) -> List<Text> {
  Verb { base, third, past, participle, gerund } = verb
  var forms: List<Text> = [base]
  for who in ["I", "you", "he", "we", "you", "they"] {
    (present, am, was, has) = match who {
      "I" => (base, "am", "was", "have")
      "he" => (third, "is", "was", "has")
      else => (base, "are", "were", "have")
    }

    forms += ["{who} {present}", "{who} {past}", "{who} {am} {gerund}", "{who} {was} {gerund}"]
    forms += ["{who} {has} {participle}", "{who} had {participle}", "{who} will {base}"]
    forms += [
      "{who} will have {participle}",
      "{who} {has} been {gerund}",
      "{who} had been {gerund}",
    ]
    forms += ["{who} will be {gerund}", "{who} will have been {gerund}", "{who} would {base}"]
    forms += ["{who} would have {participle}"]
  }

  forms
}

fn check(is_right: Bool, what: Str) {
  if not is_right { panic("wrong: {what}") }
}

fn main() {
  verbs = irregular.split(',').map(entry => irregular_verb(entry)) + regular_verbs()
  examples = verbs.map(verb => conjugation(verb))
  slots = List.filled_by(85, slot => "slot {slot}")
  check(examples.size == 6113, "the number of verbs")

  start = Clock.monotonic()
  model = analogy.learn(slots, examples, copying: true)
  took = Clock.monotonic() - start

  // This leaves room for a slow machine.
  check(took < 30s, "learning took {took}")

  zip = model.inflect([(slots[0], "zip"), (slots[2], "I zipped")]).proposals
  check(zip.size == 1 and zip[0].forms[3] == "I am zipping", "the forms of zip")
  check(zip[0].example_count == 1800, "the number of verbs like it")
}
