// The desk's mark on a joiner whose name looks like another account's.
import calls { Edit }
import test_tabs { css }
import unicode
import server/scenarios
import ./account
import ./admission
import ./fixtures/accounts { admitted, id_of, joined, signed_in }
import ./fixtures/cast { Cast }
import ./main { play }
import ./people

with scenarios

// Admits someone under this name, and returns the forester.
fn with_admitted(name: Str) -> scenarios.TestClient {
  forester = signed_in("forester")
  _ = admitted(forester, "first")
  _ = forester.send(Server.people.rename(id_of(forester, "first"), Edit.of("first", name)))
  forester
}

test "a name that only differs by case, spaces or characters that don't show is marked"
    with test_tabs {
  (name, is_marked) = each(
    ("Josef  Huber", true),
    ("Josef\u{a0}Huber", true),
    ("Josef Huber\u{200b}", true),
    ("Josef Hu\u{ad}ber", true),
    ("josefhuber", true),
    ("Josef Hubert", false),
    ("Josefa Huber", false),
  )
  play(() => {
    (forester, twin) = (with_admitted("Josef Huber"), joined("twin"))
    _ = twin.send(Server.account.rename(Edit.of("twin", name)))
    expect forester.open_tab("/").texts(css(".alert")).has("Another account has this name.")
      == is_marked
    expect twin.send(Server.account.me()).name == name
  })
}

test "the desk marks a name that any other account has, whatever its case and spaces" {
  (name, is_shared) = each(
    ("ANNA", true),
    (" anna\u{a0}", true),
    ("the Forester", true),
    ("JÖRG", true),
    ("Dora", true),
    ("Cilli", false),
    ("an na", true),
  )
  play(() => {
    cast = Cast()
    cast.forester.send(Server.people.invite("Jörg", "joerg@example.com", :resident))
    cast.forester.send(Server.people.set_disabled(cast.anna.id, true))
    (_, cilli) = (joined("dora"), joined("cilli"))
    _ = cilli.send(Server.account.rename(Edit.of("cilli", name)))
    expect cast.forester.send(Server.admission.waiting())
        .map(it => (copy it.email, it.is_name_shared))
      == [("dora@example.com", name == "Dora"), ("cilli@example.com", is_shared)]
  })
}

// Each name, and the capitals that its own language gives it.
const names: List<(Text, Text)> = [
  ("Josef Huber", "JOSEF HUBER"),
  ("Jörg Weiß", "JÖRG WEISS"),
  ("İpek Yılmaz", "İPEK YILMAZ"),
  ("Nguyễn Thị", "NGUYỄN THỊ"),
  ("Νίκος Παππάς", "ΝΊΚΟΣ ΠΑΠΠΆΣ"),
]

// Every space and every character that doesn't show, by Unicode's own lists. It has the last few
// down as symbols or marks, though they're drawn as nothing.
fn unseen_kinds() -> List<List<Int>> {
  listed = ["White_Space", "Default_Ignorable_Code_Point", "Control", "Format"]
  listed.map(it => unicode.property_ranges(it) else panic("Unicode has that property"))
    + [[0x2800, 0x2800, 0xfffc, 0xfffc, 0x16fe4, 0x16fe4, 0x1d159, 0x1d159]]
}

data Insertion { place: u8, kind: u8, range: u8, offset: u8 }
type Insertions = List<Insertion> where it.size <= 6

fn disguised(name: Str, insertions: Insertions) -> Text {
  var chars = name.chars.list()
  kinds = unseen_kinds()
  for it in insertions {
    ranges = kinds[Int(it.kind) % kinds.size]
    at = Int(it.range) % (ranges.size / 2) * 2
    code = ranges[at] + Int(it.offset) % (ranges[at + 1] - ranges[at] + 1)
    chars.insert(Int(it.place) % (chars.size + 1), Char.of(u32(code)) else never)
  }

  chars.map(it => Text("{it}")).join("")
}

test "no case, space or unseen character in either name hides a twin, and a letter makes it none" (
  first: Insertions,
  second: Insertions,
) {
  set_time_limit(2m)
  play(() => {
    (forester, twin) = (with_admitted("Someone"), joined("twin"))
    for (name, capitals) in names {
      was = forester.send(Server.people.list()).first_where(it => it.email == "first@example.com")
        else never
      _ = forester.send(Server.people.rename(was.id, Edit.of(was.name, disguised(name, first))))
      for spelling in [
        copy name,
        copy capitals,
        unicode.nfd(name),
        unicode.nfd(capitals),
        name + "a",
      ] {
        typed = disguised(spelling, second)
        _ = twin.send(Server.account.rename(Edit.of(twin.send(Server.account.me()).name, typed)))
        expect forester.send(Server.admission.waiting())
            .map(it => (copy it.applicant.name, it.is_name_shared))
          == [(typed, spelling != name + "a")]
      }
    }
  })
}
