import ./notation

fn plain_bob_doubles(leads: Str, length: Size) -> List<Text> {
  calls = Map.of_pairs([
    (Char('b'), Call { start: 9, changes: notation.parse("145", 5) }),
    (Char('e'), Call { start: 1, changes: notation.parse("3.1", 5) }),
  ])
  pattern = Method { stage: 5, changes: notation.parse("5.1.5.1.5,125", 5), calls }
  composition = Composition { title: "", pattern, leads: leads.char_list(), length }
  composition.ring().rows.map(each => "{each}")
}

test "the plain course has the lead heads that the books give" {
  rows = plain_bob_doubles("pppp", 40)
  expect [0, 10, 20, 30, 40].map(at => rows[at]) == ["12345", "13524", "15432", "14253", "12345"]
}

test "a call alters its own changes, in its own lead" {
  plain_rows = plain_bob_doubles("pp", 20)
  bobbed = plain_bob_doubles("pb", 20)
  expect bobbed[..20] == plain_rows[..20] and bobbed[20] == "13542"
  expect plain_bob_doubles("e", 5) == ["12345", "21435", "12453", "14235", "12453", "21543"]
}
