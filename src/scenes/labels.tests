// Addresses, how their labels are compared, and which labels and names count as blank.
import random
import sql
import unicode
import server/scenarios { kill, start }
import ../main
import ../model { Proposal }
import ./helpers {
  OlderBuild, add_address, admin, decoded, execute, get_pairs, ids_in, old_address, old_circuit,
  old_customer, old_facilities, old_order, path_version, post_account, post_address, post_customer,
  race_for_statuses, read_all, with_server, with_upgrade,
}

with main

// ## Addresses

test "an address is recorded once, and found by part of its label" {
  with_server(() => {
    id = add_address("1 École Road")
    _ = add_address("2 Mill Lane")
    expect post_address(" 1 ÉCOLE ROAD").text_at("code") == "address_taken"
    expect post_address("  ").status() == 400

    expect admin().get("/addresses/{id}").text_at("label") == "1 École Road"
    expect admin().get("/addresses").int_at("items.size") == 2
    found = admin().get("/addresses?search=%C3%A9COLE")
    expect found.int_at("items.size") == 1 and found.int_at("items.0.id") == id
    expect admin().get("/addresses?search=%25").int_at("items.size") == 0
  })
}

fn search(part: Str) -> List<Int> {
  ids_in(admin().get("/addresses?search={part.percent_encode()}"), "items")
}

test "a label that differs only in spacing or zero-width characters is the same address" {
  with_server(() => {
    id = add_address("7 Mill Lane")
    for twin in [
      "7  Mill Lane",
      "7\tMill Lane",
      "7\u{a0}MILL Lane",
      "7 Mi\u{200b}ll Lane",
      "\u{feff} 7 \u{200b} Mill Lane",
    ] {
      refused = post_address(twin)
      expect refused.status() == 409 and refused.text_at("code") == "address_taken"
      expect search(twin) == [id]
    }

    expect post_address("7 MillLane").status() == 201
    spaced = add_address("9  Mill Lane")
    expect search("9 Mill") == [spaced]
    expect admin().get("/addresses/{spaced}").text_at("label") == "9  Mill Lane"
  })
}

fn expect_taken(twins: [Str]) {
  for twin in twins {
    refused = post_address(twin)
    expect refused.status() == 409 and refused.text_at("code") == "address_taken"
  }
}

test "a Turkish or Greek address is the same one in capitals, and other accents still count" {
  with_server(() => {
    labels = ["Işık Sokak 9", "İstiklal Caddesi 5", "Οδός Αθηνάς 1", "Μάιος 2", "Rue Émile 1"]
    ids = labels.map(label => add_address(label))
    expect_taken([
      "IŞIK SOKAK 9",
      "İSTİKLAL CADDESİ 5",
      "Istiklal Caddesi 5",
      "i\u{307}stiklal caddesi 5",
      "ΟΔΟΣ ΑΘΗΝΑΣ 1",
      "ΜΑΪΟΣ 2",
    ])

    for (part, at) in [("istiklal", 1), ("ΑΘΗΝΑΣ", 2)] {
      expect search(part) == [ids[at]]
      expect read_all("/addresses?search={part.percent_encode()}&", "label") == [labels[at]]
    }

    for other in ["Isik Sokak 9", "Rue Emile 1"] { expect post_address(other).status() == 201 }
  })
}

test "a label is the same when it's pasted with a curly apostrophe, a dash or unseen marks" {
  with_server(() => {
    id = add_address("1-3 O'Neil St")
    expect_taken([
      "1-3 O\u{2019}Neil St",
      "1\u{2013}3 O'Neil St",
      "1-3 O'Ne\u{ad}il St",
      "\u{202a}1-3 \u{200e} O'Neil St\u{202c}",
    ])

    expect search("o\u{2019}neil") == [id]
    for other in ["13 O'Neil St", "1-3 ONeil St"] { expect post_address(other).status() == 201 }
  })
}

test "an iota subscript counts as a letter, and other look-alikes make other labels" {
  with_server(() => {
    for label in [
      "Ωδή 1",
      "\u{1fa8}δή 1",
      "1-3 High St",
      "1\u{2212}3 High St",
      "Alpha 1",
      "\u{391}lpha 1",
    ] {
      expect post_address(label).status() == 201
    }

    expect_taken(["ΩΙΔΗ 1"])
  })
}

// Gives each of these addresses two separate circuits, and an order of this customer's.
fn old_sales(build: OlderBuild, customer: Str, labels: [Str]) -> List<Sql> {
  var rows: List<Sql> = [old_facilities, old_customer(customer)]
  for at, label in labels {
    id = at + 1
    rows += [
      old_address(build, label),
      old_circuit(id, "C{id}1", "E1 D1 X1"),
      old_circuit(id, "C{id}2", "E2 D2 X2"),
      old_order((2 * id - 1, 2 * id), "separate"),
    ]
  }

  rows
}

// Checks that the upgrade has kept all that `old_sales` stored.
fn expect_sales_to_stay(customer: Str, labels: [Str]) {
  expect admin().get("/customers/1").text_at("name") == customer
  for at, label in labels {
    id = at + 1
    expect admin().get("/addresses/{id}").text_at("label") == label
    pairs = decoded<List<Proposal>>(get_pairs(id, 1, 1), "pairs")
    expect pairs.map(pair => (pair.main.id, pair.backup.id)) == [(2 * id - 1, 2 * id)]
    expect [2 * id - 1, 2 * id].map(path_version) == [1, 1]
    order = admin().get("/orders/{id}")
    expect order.int_at("address_id") == id and order.text_at("customer_name") == customer
  }
}

test "an older build's Turkish twins and blank names stay, and are compared in the new way" {
  build = OlderBuild.before_path_versions
  labels = ["Işık Sokak 9", "IŞIK SOKAK 9", "\u{200e}"]
  account: Sql = "insert into account (name, role) values (U&'\\200E', 'sales')"
  with_upgrade(build, old_sales(build, "\u{200e}", labels) + [account], () => {
    expect search("ışık") == [1, 2]
    expect_taken(["Işik Sokak 9", "İŞİK SOKAK 9"])
    expect admin().get("/accounts").text_at("items.1.name") == "\u{200e}"
    expect_sales_to_stay("\u{200e}", labels)
  })
}

test "an older build's twin addresses both stay, and can't be given a third" {
  build = OlderBuild.before_accepted_risks
  labels = ["9  Mill Lane", "9\u{a0}Mill Lane", "\u{200b}"]
  with_upgrade(build, old_sales(build, "\u{200b}", labels), () => {
    expect search("9 mill") == [1, 2]
    expect post_address("9 Mill Lane").text_at("code") == "address_taken"
    expect_sales_to_stay("\u{200b}", labels)
  })
}

test "when two spellings of a building race, only one is added" {
  with_server(() => {
    statuses =
      race_for_statuses(() => post_address("7 Mill Lane"), () => post_address("7\u{a0} Mill Lane"))
    expect statuses.sorted() == [201, 409]
  })
}

test "every one of an older build's addresses gets its new key, even if the start is cut short" {
  streets: Sql = """
    insert into address (label, label_key)
    select n % 700 || repeat(' ', 2 + n / 700) || 'Lane', n % 700 || repeat(' ', 2 + n / 700) || 'lane'
    from generate_series(1, 1100) n
    """
  with_upgrade(:before_accepted_risks, [streets], () => {
    expect search("399 lane") == [399, 1099]

    // This is what a crash between two batches would have left.
    execute("update address set label_key = lower(label), twin_number = null where id > 1000")

    kill()
    start([])
    expect search("399 lane") == [399, 1099]
    expect post_address("399 Lane").status() == 409
  })
}

const zero_widths: Text = [
  "\u{200b}\u{200c}\u{200d}\u{2060}\u{feff}\u{ad}\u{61c}\u{200e}\u{200f}",
  "\u{202a}\u{202b}\u{202c}\u{202d}\u{202e}\u{2066}\u{2067}\u{2068}\u{2069}",
].join("")

const greek_accents: Str = "\u{300}\u{301}\u{308}\u{313}\u{314}\u{342}"

// All of Unicode's white space.
const spaces: Text = [
  " \t\n\u{b}\u{c}\r\u{85}\u{a0}\u{1680}\u{2028}\u{2029}\u{202f}\u{205f}\u{3000}",
  "\u{2000}\u{2001}\u{2002}\u{2003}\u{2004}\u{2005}\u{2006}\u{2007}\u{2008}\u{2009}\u{200a}",
].join("")

// Returns `least` of these characters, and up to `extra` more.
fn draw_chars(edit rng: random.Rng, chars: Str, least: Int, extra: Int) -> Text {
  all = chars.char_list()
  List.filled_by(least + rng.below(extra + 1), _ => "{all[rng.below(all.size)]}").join("")
}

fn draw_blank(edit rng: random.Rng) -> Text { draw_chars(edit rng, spaces + zero_widths, 0, 2) }

// Returns text that differs from `plain` only in ways that don't count. A zero-width character may
// even come between a letter and its accent.
fn respell(edit rng: random.Rng, plain: Str) -> Text {
  var typed = draw_blank(edit rng)
  letters = if rng.below(2) == 0 { unicode.nfd(plain) } else { unicode.nfc(plain) }
  for letter in letters.chars {
    typed.add(match letter {
      ' ' => draw_chars(edit rng, spaces, 1, 0) + draw_blank(edit rng)
      '\'' => draw_chars(edit rng, "'\u{2018}\u{2019}", 1, 0)
      '-' => draw_chars(edit rng, "-\u{2010}\u{2011}\u{2012}\u{2013}\u{2014}", 1, 0)
      'i' => draw_chars(edit rng, "Iiİı", 1, 0)
      _ if rng.below(2) == 0 => unicode.upper("{letter}")
      else => "{letter}"
    })

    typed.add(draw_chars(edit rng, zero_widths, 0, 1))
    if letter == 'i' { typed.add(draw_chars(edit rng, "\u{307}", 0, 1)) }
    if unicode.script(letter) == :greek { typed.add(draw_chars(edit rng, greek_accents, 0, 2)) }
  }

  typed + draw_blank(edit rng)
}

test "however a building is spelled, it's added once and found, even if an older build has it" {
  buildings: List<Text> = [
    "7 mill lane", "7 milllane", "7 mil llane", "7 mill lane 2", "7 mill-lane",
    "1 école road", "1 ecole road", "2 weiße gasse", "3 οδός ερμού", "4 한강로",
    "5 işik sokak", "5 isik sokak", "6 o'neil st", "6 oneil st", "8 żabia", "8 zabia", "9 île",
    "9 ile",
  ]
  var rng = random.new(each(1, 2, 3))
  var recorded = Map<Int, Text>(), rows = List<Sql>()
  for id in 1..=12 {
    building = buildings[rng.below(buildings.size)]
    label = respell(edit rng, building)
    rows.push(old_address(:before_accepted_risks, label))
    recorded[id] = building
  }

  with_upgrade(:before_accepted_risks, rows, () => {
    for building in buildings + buildings + buildings {
      label = respell(edit rng, building)
      reply = post_address(label)
      if recorded.values().has(building) {
        expect reply.status() == 409 and reply.text_at("code") == "address_taken"
      } else {
        expect reply.text_at("label") == label
        recorded[reply.int_at("id")] = building
      }

      for part in [building[..], building[2..]] {
        matches = recorded.filter((_, other) => other.contains(part))
        expect search(respell(edit rng, part)) == matches.keys()
      }
    }
  })
}

// ## Blank names

// Sends `name` as an address's label, a customer's name and an account's name.
fn statuses_for_name(name: Str) -> List<Int> {
  [post_address(name).status(), post_customer(admin(), name).status(), post_account(name).status()]
}

test "a label or a name can't be just spaces and zero-width spaces" {
  with_server(() => {
    expect statuses_for_name(each(" \u{200b} ", "  ")) == [400, 400, 400]
  })
}

test "a label or a name can't be just direction marks and soft hyphens" {
  with_server(() => {
    expect statuses_for_name(each("\u{200e} \u{ad}", "\u{200e}")) == [400, 400, 400]
  })
}

test "a new label or name is taken exactly when it has something to read" {
  with_server(() => {
    var rng = random.new(1)
    for at, unseen in (spaces + zero_widths).char_list() {
      blank = "{unseen}{draw_blank(edit rng)}"
      expect statuses_for_name("{unseen}") == [400, 400, 400]
      expect statuses_for_name(blank) == [400, 400, 400]
      expect statuses_for_name("{blank}{at}{blank}") == [201, 201, 201]
    }

    expect statuses_for_name("") == [400, 400, 400]
  })
}

test "an older build's account with a blank name is still listed" {
  blank: Sql = "insert into account (name, role) values ('  ', 'sales')"
  with_upgrade(:before_accepted_risks, [blank], () => {
    expect admin().get("/accounts").text_at("items.1.name") == "  "
  })
}
