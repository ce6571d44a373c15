import ./tables { known, learned, proposed }

fn question(lines: [Text], forms: Text) -> Text? { learned(lines).inflect(known(forms)).question }

const verbs: List<Text> = [
  "base third participle past",
  "walk walks walked walked",
  "fling flings flung flung",
  "sing sings sung sang",
]

test "it asks for the form that tells the most tables apart" {
  expect proposed(learned(verbs), "base=zing").size == 3
  expect question(verbs, "base=zing") == "past"
}

test "it asks again while the answer leaves a doubt" {
  expect question(verbs, "base=zing participle=zung") == "past"
  expect question(verbs, "base=zing past=zang") is none
}

test "there's nothing to ask if one table fits, or none" {
  expect question(verbs, "base=jump") is none
  expect question(verbs, "past=jump") is none
}

test "telling the likeliest tables apart matters more than telling many unlikely ones apart" {
  lines: List<Text> = [
    "base crowd leaders",
    "kat kata kate",
    "lot lota loto",
    "b bi bu",
    "c co cu",
    "d du du",
    "f fy fu",
  ]

  expect question(lines, "base=mat") == "leaders"
}

test "it may ask whether a form exists at all" {
  expect question(["one many", "cat cats", "- trousers"], "many=pliers") == "one"
}
