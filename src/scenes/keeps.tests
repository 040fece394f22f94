// What a --keep covers, and when it lapses.
import server/scenarios { write_file }
import ./newsroom { file_everywhere, in_newsroom, listed, ok, refused }
import ./stories { kept_page, twelve_roads }

test "a live page that's still untrue needs --keep, even if it was wrong all along" with scenarios {
  in_newsroom(() => {
    _ = ok("publish latest - --live", input: "[[12|roads]]")
    _ = ok("update roads 15 --source police")
    _ = ok("correct roads 15 --version 1 --source council")
    expect refused(1, "resolve U1 --note seen").starts_with("U1 is still untrue")
    _ = ok("resolve U1 --keep --note seen")

    // The editor kept it at 15, and that's still the figure.
    _ = ok("correct roads 12 --version 1 --source council")
    expect listed() == "C1"
  })
}

test "a live page that goes untrue after its correction was resolved is listed" with scenarios {
  in_newsroom(() => {
    _ = ok("publish latest - --live", input: "[[12|roads]]")
    _ = ok("update roads 12 --source police")
    _ = ok("correct roads 10 --version 1 --source council")
    _ = ok("resolve C1 --keep --note 'it was 10 at the time, and the page is right now'")
    _ = ok("update roads 10 --source police")
    expect listed() == "U1"
  })
}

test "keeping a live page that was wrong from the start takes one decision" with scenarios {
  in_newsroom(() => {
    _ = ok("publish latest - --live", input: "[[12|roads]]")
    _ = ok("correct roads 10 --source council")
    expect ok("resolve C1 --keep --note 'a quote'") == "C1 is resolved.\n"
    _ = ok("update roads 10 --source police")
    expect listed() == ""
    expect ok("show latest").contains("U1 resolved by ed at 2027-01-09 18:00:01: a quote\n")
    _ = ok("update roads 11 --source police")
    expect listed() == "U1"
  })
}

test "wording that's kept is listed again only when its value changes again" with scenarios {
  in_newsroom(() => {
    _ = ok("publish print -", input: "[[12|roads]]")
    _ = ok("correct roads 10 --source mayor")
    _ = ok("resolve C1 --keep --note 'ran on page 2'")
    _ = ok("update roads 20 --source police")
    _ = ok("correct roads ten --version 1 --source council")
    expect listed() == ""
    _ = ok("correct roads 11 --version 1 --source council")
    expect listed() == "C1"

    // The last correction that ran says 11, so it's wrong even though 10 was accepted before.
    _ = ok("resolve C1 --keep --note 'ran on page 2 again'")
    _ = ok("correct roads 10 --version 1 --source mayor")
    expect listed() == "C1"
  })
}

test "a keep covers its value in that unit alone" with scenarios {
  in_newsroom(() => {
    _ = ok("add cost '$12m' --source council --as-of 09:00")
    file_everywhere("[[$12m|cost]] or [[12 million|cost]]")
    _ = ok("correct cost £15m --source council")
    _ = ok("resolve C1 C2 C3 C4 D5 D6 --keep --note 'a quote'")
    _ = ok("correct cost '£15 million' --source council")
    expect listed() == ""
    _ = ok("correct cost {each("€15m", "'$15m'")} --source council")
    expect listed() == "C1 C3 D5"
  })
}

test "a kept page that comes true is listed when it goes back to the kept value" with scenarios {
  in_newsroom(() => {
    write_file("figures.json", kept_page)
    expect ok("correct deaths 0 --source Police")
      == "deaths v2.1 is 0 as of 2026-11-03 11:00, correcting 1.\n"
    expect ok("update deaths 1 --source Coroner --as-of '2026-11-04 08:00'") == """
      deaths v3 is 1 as of 2026-11-04 08:00.

      New live updates needed: 1
      U1  latest, line 1 (live): [No] deaths have been reported.
          used:  deaths v1 = 0 (Police)
          now:   deaths v3 = 1 (Coroner)

      """
    expect ok("show latest").contains("U1 resolved by ed at 2026-11-03 11:08: Unconfirmed\n")
  })
}

test "once wording is taken out, a keep lapses and a plain resolve doesn't" with scenarios {
  in_newsroom(() => {
    _ = ok("publish print -", input: "[[12|roads]], or [[twelve|roads]]")
    _ = ok("correct roads 10 --source mayor")
    _ = ok("resolve C1 --keep --note 'ran on page 2'")
    _ = ok("publish print -", input: "[[at least 10|roads]]")
    _ = ok("resolve C2 --note mended")
    _ = ok("correct roads 12 --source mayor")
    _ = ok("correct roads 10 --source mayor")
    expect listed() == "C1"
  })
}

test "a keep lapses while its page is closed, but only if the wording comes true" with scenarios {
  in_newsroom(() => {
    page = "[[12|roads]], or [[under 13|roads]]"
    _ = ok("publish latest - --live", input: page)
    _ = ok("update roads 15 --source police")
    _ = ok("resolve U1 U2 --keep --note unconfirmed")
    _ = ok("close latest")
    _ = ok("update roads 11 --source police")
    _ = ok("update roads 15 --source police")
    _ = ok("publish latest - --live", input: page)
    expect listed() == "U2"
  })
}

test "a keep lapses when its sentence changes, and stays with no other" with scenarios {
  in_newsroom(() => {
    write_file("figures.json", twelve_roads)
    (dawn, now) = ("At dawn the county had\n", "Right now it has\n")
    shut = "[[12|roads]] roads shut.\n"
    routes = "[[twelve|roads]] routes were closed.\n"
    expect ok("publish p - --live", input: "{dawn}{shut}{now}{shut}\nAt 6.30am {routes}")
      == "p is a live page, with 3 tagged passages.\n"
    working = "    used:  roads v1 = 12 (County)\n    now:   roads v2 = 15 (Police)"
    expect ok("update roads 15 --source Police --as-of '2026-11-03 12:30'") == """
      roads v2 is 15 as of 2026-11-03 12:30.

      New live updates needed: 3
      U1  p, line 2 (live): [12] roads shut.
      {working}
      U2  p, line 4 (live): [12] roads shut.
      {working}
      U3  p, line 6 (live): At 6.30am [twelve] routes were closed.
      {working}

      """
    expect ok("resolve U1 U3 --keep --note History") == "U1 is resolved.\nU3 is resolved.\n"
    expect ok("publish p -", input: "{now}{shut}\nAt 1.30pm {routes}") == """
      p is a live page, with 2 tagged passages.

      New live updates needed: 1
      U3  p, line 4 (live): At 1.30pm [twelve] routes were closed.
      {working}

      """
    expect refused(1, "resolve U2 --note 'Taken out'").contains("--keep")
  })
}

test "a wholly new sentence doesn't inherit a keep, on any list" with scenarios {
  in_newsroom(() => {
    file_everywhere("At dawn [[12|roads]] were shut.")
    _ = ok("correct roads 10 --source mayor")
    _ = ok("resolve C1 C2 D3 --keep --note 'a quote'")
    file_everywhere("Floods. At dawn\n[[12|roads]] were shut.")
    expect listed() == ""
    file_everywhere("Right now only [[12|roads]] routes are closed.")
    expect listed() == "C1 C2 D3"
    file_everywhere("At dawn [[12|roads]] were shut.")
    expect listed() == "C1 C2 D3"
  })
}

test "a keep stays with its post, and is lost by a tag that moves" with scenarios {
  in_newsroom(() => {
    _ = ok("publish blog - --live", input: "[[post a]] She said [[12|roads]].\n[[post b]] Rain.")
    _ = ok("correct roads 10 --source council")
    _ = ok("resolve C1 --keep --note 'a quote'")
    _ = ok("publish blog -", input: "[[post b]] Rain.\n[[post a]] She said [[12|roads]].")
    expect listed() == ""
    moved = each("[[post b]] [[12|roads]]\n[[post a]]", "[[post a]][[end]] [[12|roads]]")
    expect refused(1, "publish blog -", moved).contains("isn't true")
    _ = ok("publish blog - --anyway", moved)
    expect listed() == "C2"
    expect ok("show blog").contains("blog, post a, line 2 (since taken out): She said [12].")
  })
}
