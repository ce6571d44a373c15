import analogy
import ./invented { Script, choices, invent_tables, slots }
import ./plain { as_read }
import ./tables { asked, learned, proposed }
import ./trials { inflected }

fn question(lines: [Text], forms: Text) -> Text? { asked(learned(lines), forms).question }

const verbs: List<Text> = [
  "base third participle past",
  "walk walks walked walked",
  "fling flings flung flung",
  "sing sings sung sang",
]

test "it asks for the form that tells the most tables apart" {
  expect proposed(learned(verbs), "base=zing").size == 3
  expect question(verbs, "base=zing") == "past"
}

test "it asks again while the answer leaves a doubt" {
  expect question(verbs, "base=zing participle=zung") == "past"
  expect question(verbs, "base=zing past=zang") is none
}

test "there's nothing to ask if one table fits, or none" {
  expect question(verbs, "base=jump") is none
  expect question(verbs, "past=jump") is none
}

test "telling the likeliest tables apart matters more than telling many unlikely ones apart" {
  lines: List<Text> = [
    "base crowd leaders",
    "kat kata kate",
    "lot lota loto",
    "b bi bu",
    "c co cu",
    "d du du",
    "f fy fu",
  ]

  expect question(lines, "base=mat") == "leaders"
}

test "it may ask whether a form exists at all" {
  expect question(["one many", "cat cats", "- trousers"], "many=pliers") == "one"
}

// The example's "ü" is a "u" and a mark, as some systems store it, and a guess's is one character.
test "it doesn't ask for a form that every table has, in one encoding or another" {
  lines: List<Text> = [
    "base past participle",
    "fu\u{308}hren fu\u{308}hrte gefu\u{308}hrt",
    "studieren studierte studiert",
  ]

  expect question(lines, "base=führen") == "participle"
}

test "there's nothing to ask if the tables differ only in their encoding" {
  expect question(["one many", "x x\u{e9}", "x xe\u{301}"], "one=x") is none
}

test "a tie goes to the earlier slot" {
  expect question(["base one two", "a ax ay", "b bz bw"], "base=m") == "one"
  expect question(["one two base", "ay ax a", "bw bz b"], "base=m") == "one"
}

// Each pattern adds its own number, so all of them fit. The last one's chance rounds to nothing.
test "it still asks well among more proposals than a float can weigh" {
  var lines: List<Text> = ["base same rare telling"]
  for number in 0..1200 {
    lines.push("a as a{if number == 1199 { "x" } else { "y" }} a{number}")
  }

  expect proposed(learned(lines), "base=m").size == 1200
  expect question(lines, "base=m") == "telling"
}

// How likely two proposals are to agree on a form, if each is half as likely as the one above it.
// It's in whole numbers, so nothing is rounded.
fn agreement(proposals: [List<Text>], slot: Int) -> Int {
  var total = 0
  for i, a in proposals {
    for j, b in proposals {
      if a[slot] == b[slot] { total += 1 << (2 * proposals.size - i - j) }
    }
  }

  total
}

// Whether one slot's form tells apart every two proposals that the other's does.
fn tells_as_much(proposals: [List<Text>], slot: Int, other: Int) -> Bool {
  proposals.all(a => proposals.all(b => a[other] == b[other] or a[slot] != b[slot]))
}

test "the question is the slot that's expected to rule out the most" (seed: u32) {
  tables = invent_tables(seed, each(Script.all), 26)
  model = analogy.learn(slots, tables[..20])
  for table in tables[16..] {
    for given in choices(table) {
      inflection = inflected(model, table, given)
      proposals = inflection.proposals.map(each => as_read(each.forms))
      expect (inflection.question is none) == (Set.of(proposals).size <= 1)
      chosen = slots.find(inflection.question else continue) else panic("it's one of the slots")
      for slot in 0..slots.size {
        expect (agreement(proposals, chosen), chosen) <= (agreement(proposals, slot), slot)

        // Whatever the weights, no other question may tell all that this one does, and more.
        expect tells_as_much(proposals, chosen, slot) or not tells_as_much(proposals, slot, chosen)
      }
    }
  }
}
