import ./notation

fn plain_bob_doubles(leads: Str, length: Size) -> List<Text> {
  calls = Map.of_pairs([
    (Char('b'), Call { start: 9, changes: notation.parse("145", 5) }),
    (Char('e'), Call { start: 1, changes: notation.parse("3.1", 5) }),
  ])
  pattern = Method { changes: notation.parse("5.1.5.1.5,125", 5), calls }
  repertoire = Repertoire { stage: 5, methods: [pattern] }
  composition =
    Composition.new("", repertoire, leads.char_list().map(call => Lead { call }), length)
  composition.ring().rows.map(each => "{each}")
}

test "the plain course has the lead heads that the books give" {
  rows = plain_bob_doubles("pppp", 40)
  expect [0, 10, 20, 30, 40].map(at => rows[at]) == ["12345", "13524", "15432", "14253", "12345"]
}

test "a call alters its own changes, in its own lead" {
  plain_rows = plain_bob_doubles("pp", 20)
  bobbed = plain_bob_doubles("pb", 20)
  expect bobbed[..20] == plain_rows[..20] and bobbed[20] == "13542"
  expect plain_bob_doubles("e", 5) == ["12345", "21435", "12453", "14235", "12453", "21543"]
}

test "each lead has its own method's changes, length and calls" {
  bob = Call { start: 7, changes: notation.parse("14", 6) }
  methods: List<Method> = [
    Method { changes: notation.parse("x16x14,12", 6), calls: Map.of_pairs([(Char('b'), bob)]) },
    Method { changes: notation.parse("x16x16x16,12", 6) },
  ]

  leads: List<Lead> = [Lead { method: 1 }, Lead { method: 0, call: 'b' }, Lead { method: 1 }]
  written = Composition.new("", Repertoire { stage: 6, methods }, leads, 32)
  rows = written.ring().rows
  expect written.edges == [0, 12, 20, 32]
  expect written.edges.map(at => "{rows[at]}") == ["123456", "135264", "164235", "143652"]
}
