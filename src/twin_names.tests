// The desk's mark on a joiner whose name looks like another account's.
import calls { Edit }
import test_tabs { css }
import server/scenarios
import ./account { joined, signed_in }
import ./admission { admitted }
import ./main { play }
import ./people { id_of }

with scenarios

// Admits someone under this name, and returns the forester.
fn with_admitted(name: Str) -> scenarios.TestClient {
  forester = signed_in("forester")
  _ = admitted(forester, "first")
  _ = forester.send(Server.people.rename(id_of(forester, "first"), Edit.of("first", name)))
  forester
}

test "a name that only differs by case, spaces or characters that don't show is marked"
    with test_tabs {
  (name, is_marked) = each(
    ("Josef  Huber", true),
    ("Josef\u{a0}Huber", true),
    ("Josef Huber\u{200b}", true),
    ("Josef Hu\u{ad}ber", true),
    ("josefhuber", true),
    ("Josef Hubert", false),
    ("Josefa Huber", false),
  )
  play(() => {
    (forester, twin) = (with_admitted("Josef Huber"), joined("twin"))
    _ = twin.send(Server.account.rename(Edit.of("twin", name)))
    expect forester.open_tab("/").texts(css(".alert")).has("Another account has this name.")
      == is_marked
    expect twin.send(Server.account.me()).name == name
  })
}
