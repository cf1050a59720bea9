// A Session runs the view with no terminal.
import io
import random
import system { FakeDisk }
import extra/tui
import ./app { Lists }
import ./index
import ./key_codes { down, escape, left, page_down, right, shift_down, shift_up, to_end, up }
import ./notation { a_to_z, notation_of, outline_of, welsh }
import ./trusted
import ./word_list { WordList }

with Fs, Disk, FileInfo, FileControl = FakeDisk.new()

const usual_size = (80, 24)

// Types the keys, and draws the screen.
fn render(edit app: App, edit session: ui.Session, keys: Str) -> tui.Frame {
  session.send_keys(keys)
  session.render((edit provider) => with ui.View = edit provider {
    show(edit app, Paths { table: "order.csv" })
  })
}

// Types the keys into a new session, and returns the text on the screen.
fn press(edit app: App, keys: Str) -> Text {
  var session = ui.Session.new(usual_size)
  render(edit app, edit session, keys).text()
}

// Types the keys, and then scrolls down a step at a time. Returns all the screens that were shown.
fn scroll_through(edit app: App, keys: Str, steps: Size) -> Text {
  var session = ui.Session.new(usual_size), shown = ""
  for step in 0..=steps {
    shown.add(render(edit app, edit session, if step == 0 { keys } else { down }).text())
  }

  shown
}

// Types the keys into a workshop that starts with this outline, and returns the outline after that.
fn arranged(notation: Str, keys: Str) -> Text {
  var app = App.new(outline_of(notation))
  _ = press(edit app, keys)
  notation_of(app.outline)
}

// Whether one line of the screen has all of these parts.
fn has_line(screen: Str, parts: [Str]) -> Bool {
  screen.lines().any(line => parts.all(part => line.contains(part)))
}

// Throughout this file, a list's words have commas between them.
fn list_of(name: Str, words: Str) -> WordList { word_list.parse(name, words.replace(",", "\n")) }

fn with_sample(notation: Str, words: Str) -> App {
  App.new(outline_of(notation), Lists { sample: list_of("sample", words) })
}

fn with_trusted(notation: Str, words: Str) -> App {
  App.new(outline_of(notation), Lists { trusted: [list_of("atlas", words)] })
}

// The names are the trusted list, and the sample has them reversed.
fn with_names(notation: Str, names: Str) -> App {
  atlas = list_of("atlas", names)
  sample = WordList { words: atlas.words.reversed() }
  App.new(outline_of(notation), Lists { sample, trusted: [atlas] })
}

fn index_names(app: App) -> Text {
  app.index.map(entry => app.lists.sample.words[entry.word].text[..]).join(",")
}

test "letters are numbered, with their variants nested under them" {
  var app = App.new(outline_of("a/á ch"))
  lines = press(edit app, "").lines().map(line => copy line)
  expect lines[2].contains("  1 a") and lines[3].contains("└ á") and lines[4].contains("  2 ch")
}

test "the selection follows the row that's moved" {
  expect arranged("a b c d", "JJ") == "b c a d"
  expect arranged("a b c d", "JJJK") == "b c a d"
  expect arranged("a b c d", "{shift_down}{shift_down}{shift_up}") == "b a c d"
}

test "Right nests a row, and Left unnests it" {
  expect arranged("a á b", "{down}{right}") == "a/á b"
  expect arranged("a/á b", "{down}{left}") == "a á b"
}

test "an empty outline has nothing to move" { expect arranged("", "JK{right}{left}") == "" }

test "a adds letters after the selected family, and v adds variants to it" {
  expect arranged("c/ç d", "aCh cz\r") == "c/ç ch cz d"
  expect arranged("a/à b", "vá â\r") == "a/á/â/à b"
  expect arranged("", "ax y\rK") == "y x"
}

test "a space by itself is listed, and can be seen" {
  var app = App.new(outline_of("a"))
  expect press(edit app, "a \r").contains("2 ␣") and app.outline.rows[1].spelling == " "
}

test "if one spelling is refused, none is added and the dialog says why" {
  (notation, keys, reason) = each(
    ("a b", "ach B\r", "b would be listed twice"),
    ("a b", "ach ch\r", "ch would be listed twice"),
    ("s; ß = s s", "aß\r", "ß would be listed twice"),
    ("s; ß = s s", "vß\r", "ß would be listed twice"),
    ("", "vá\r", "Add a letter to nest it under first"),
  )
  var app = App.new(outline_of(notation))
  expect press(edit app, keys).contains(reason) and notation_of(app.outline) == notation
}

test "Escape or an empty answer adds nothing" {
  var app = App.new(outline_of("a"))
  _ = press(edit app, each("ach{escape}", "a\r", "=x = a{escape}", "=\r"))
  expect app.dialog is :closed and notation_of(app.outline) == "a"
}

test "d deletes one row, and a letter's first variant takes its place" {
  expect arranged("a e/é/è", "{down}d") == "a é/è"
  expect arranged("a e/é/è", "{down}{down}d") == "a e/è"
  expect arranged("a b", "{down}ddd") == ""
}

test "the index shows how each word is split, and what isn't listed" {
  var app = with_sample("a b l ll n", "Llan-bâl")
  expect has_line(press(edit app, ""), ["Llan-bâl", "ll·a·n·b·â?·l"])
}

test "a long name is shown to its end, where an unlisted letter is pointed out" {
  var app = App.new(none, Lists { sample: list_of("sample", "Saint-Germain-de-Longué") })
  screen = press(edit app, "")
  expect screen.contains("é?") and screen.count("é") == 2
}

type NameSize = Int where 1 <= it <= 90
type Columns = Int where 60 <= it <= 160

// These characters are drawn nowhere else, so each should be seen once in the name and once in its
// split.
test "every letter of a name is shown, and each unlisted one is pointed out" (
  size: NameSize,
  columns: Columns,
  seed: u32,
) {
  var rng = random.new(seed)
  parts = List.filled_by(size, _ => rng.choice(["ŵ", "ŵ", "ñ", "ŵ-", "ŵ "]) else panic("empty"))
  name = parts.join("")
  var app = with_sample("a", name), session = ui.Session.new((columns, 24))
  screen = render(edit app, edit session, "").text()

  expect screen.count("ŵ") == 2 * name.count("ŵ") and screen.count("ñ") == 2 * name.count("ñ")
  (above_the_keys, _) = screen.cut_text("shift+k")
  expect above_the_keys.count("?") == size
}

test "the index is sorted again after a move, and says how far each word went" {
  var app = with_sample("a b c", "Cab,Bab,Abba,Baa")
  screen = press(edit app, "J")
  expect app.index.map(entry => entry.word) == [1, 3, 2, 0]
  expect screen.contains("4 words, 2 moved")
  expect has_line(screen, ["▲2 Bab"]) and has_line(screen, ["▼2 Abba"])
}

test "a long index scrolls to a word that has moved" {
  var app = with_sample("x y a", "x,".repeat(60) + "Ay,Ax")
  expect not press(edit app, "").contains("Ay")
  expect press(edit app, "J").contains("▲1  Ay")
}

test "u undoes each kind of change, and U makes it again" {
  keys = each("J", "{down}{down}{right}", "{down}{left}", "ach ll\r", "và\r", "d")
  changed = arranged("a/á b", keys)
  expect changed != "a/á b"
  expect arranged("a/á b", "{keys}u") == "a/á b"
  expect arranged("a/á b", "{keys}uuUU") == changed
}

test "undoing selects the row that had been moved" {
  var app = App.new(outline_of("a b c d"))
  expect press(edit app, "{down}J{to_end}uds").contains("Saved.")
  expect io.read_text("order.csv") == "position,variant,spelling\n1,0,a\n2,0,c\n3,0,d\n"
}

test "a move that does nothing isn't a step to undo, and a new change ends redoing" {
  expect arranged("a b", "JJJu") == "a b"
  expect arranged("a b c", "JudU") == "b c"
}

test "wrong placements are marked until they're mended" {
  var app = with_trusted("b a c", "Aa,Ba,Ca")
  screen = press(edit app, "")
  expect screen.contains("a must come before b") and screen.contains("Aa before Ba  atlas:1")
  expect screen.contains("✗  1 b") and screen.contains("✗  2 a") and screen.contains("   3 c")

  mended = press(edit app, "J")
  expect mended.contains("agrees with 2 pairs") and not mended.contains("✗")
  expect press(edit app, "us").contains("Saved, with 1 problem left")
}

test "a circle is shown with a pair of words for each step" {
  var app = with_trusted("a b c", "Ab,Bb,Cc,Ca")
  screen = press(edit app, "")
  expect screen.contains("circle: c < a < b < c") and screen.contains("↻  2 b")
  expect screen.contains("c < a: Cc before Ca  atlas:3")
  expect screen.contains("a < b: Ab before Bb") and screen.contains("b < c: Bb before Cc")
}

test "a pair that can't be met or can't be checked is a problem too" {
  var app = with_trusted("a b", "Ab,A,Ö")
  screen = press(edit app, "")
  expect screen.contains("before its own beginning") and screen.contains("ö isn't listed")
}

test "an accent that stands alone can be seen, both before and after it's listed" {
  // Yoruba's ẹ́ has no character of its own.
  words = list_of("atlas", "Ẹ\u{301}ko,Ẹba")
  var app = App.new(outline_of("a b ẹ k o"), Lists { sample: words, trusted: [words] })
  screen = press(edit app, "")
  expect screen.contains("◌\u{301} isn't listed") and screen.contains("ẹ·◌\u{301}?·k·o")
  expect press(edit app, "a\u{301}\r").contains("2 ◌\u{301}")
}

test "a no-break space that's listed can be seen, and told from a space" {
  var app = App.new(outline_of("a"))
  screen = press(edit app, "a \ra\u{a0}\r")
  expect screen.contains("2 ␣") and screen.contains("3 [U+00A0]")
}

const turkish = "a b c ç d e f g ğ h ı i j k l m n o ö p r s ş t u ü v y z"

test "in Turkish, I sorts under ı and İ under i" {
  dotted = each("İ", "I\u{307}")
  names = "Hatay,Iğdır,Ilgaz,Isparta,{dotted}dil,{dotted}negöl,{dotted}stanbul,Kars"
  var app = with_names(turkish, names)
  screen = press(edit app, "")
  expect index_names(app) == names and screen.contains("agrees with 7 pairs")
  expect has_line(screen, ["Isparta", "ı·s·p·a·r·t·a"])
  expect has_line(screen, ["{dotted}dil", "i·d·i·l"])
}

test "I is ı only while ı is a letter, and not a variant" {
  var app = with_sample("e i/ı j l s ij", "IJssel")
  expect press(edit app, "").contains(" ij·s·s·e·l")
  expect press(edit app, "{down}{down}{left}").contains(" ı·j·s·s·e·l")
  expect press(edit app, "u").contains(" ij·s·s·e·l")
  expect press(edit app, "U").contains(" ı·j·s·s·e·l")
}

test "an I that's added as a spelling is i, even beside ı" { expect arranged("ı", "aI\r") == "ı i" }

const uzbek = "a b d e f g h i j k l m n o p q r s t u v x y z o' g' sh ch ng"

const uzbek_names =
  "Guliston,Olmaliq,Zomin,O\u{2018}rtaovul,G\u{2bb}azalkent,G\u{2019}uzor,Shahrisabz"

test "in Uzbek, o' and g' are found with any apostrophe, and saved with the plain one" {
  var app = with_names(uzbek, uzbek_names)
  screen = press(edit app, "s")
  expect index_names(app) == uzbek_names and screen.contains("agrees with 6 pairs")
  expect has_line(screen, ["G’uzor", "g'·u·z·o·r"])
  expect io.read_text("order.csv").contains("\n25,0,o'\n26,0,g'\n")
}

test "an apostrophe that no spelling takes is skipped or pointed out, as it was typed" {
  var app = App.new(outline_of(uzbek), Lists {
    sample: list_of("sample", "Sa\u{2019}dulla,Sa\u{2bc}dulla"),
    trusted: [list_of("atlas", uzbek_names)],
  })

  for (keys, apostrophe) in [("", "\u{2bc}?"), ("a\u{2bc}\r", "\u{2bc}")] {
    screen = press(edit app, keys)
    expect has_line(screen, ["Sa\u{2019}dulla", "s·a·d·u·l·l·a"])
    expect has_line(screen, ["Sa\u{2bc}dulla", "s·a·{apostrophe}·d·u·l·l·a"])
    expect screen.contains("agrees with 6 pairs")
  }
}

test "an apostrophe matches only itself for as long as it's listed" {
  var app = with_sample("' ‘ a s", "s‘a,sa,s’a,s'a")
  expect index_names(app) == "s’a,s'a,s‘a,sa"
  _ = press(edit app, "{down}d")
  expect index_names(app) == "s‘a,s’a,s'a,sa"
  _ = press(edit app, "u")
  expect index_names(app) == "s’a,s'a,s‘a,sa"
}

test "a listed curly apostrophe doesn't match a plain one" {
  var app = with_sample("’ a s", "s'a")
  expect has_line(press(edit app, ""), ["s'a", " s·a "])
}

test "a listed space is found in names that were typed with a no-break space" {
  saints = "San Juan,San\u{a0}Pedro,San\u{202f}Rafael"
  var app = with_names("␣ {a_to_z}", "{saints},Sandia")
  screen = press(edit app, "")
  expect index_names(app) == "{saints},Sandia" and screen.contains("agrees with 3 pairs")
  expect has_line(screen, ["San\u{a0}Pedro", "s·a·n·␣·p·e·d·r·o"])
  expect has_line(screen, ["San\u{202f}Rafael", "s·a·n·␣·r·a·f·a·e·l"])

  _ = press(edit app, "d")
  expect index_names(app) == "Sandia,{saints}"
}

test "a soft hyphen parts a letter group, and a listed hyphen matches no other" {
  (soft, no_break) = ("C\u{ad}hwilog", "Pen\u{2011}y\u{2011}bont")
  app = with_sample("- {welsh}", "Chwilog,Conwy,{soft},{no_break},Penarth,Pen-y-bont")
  expect index_names(app) == "{soft},Conwy,Chwilog,Pen-y-bont,Penarth,{no_break}"
}

test "with no pairs to check, it doesn't say that they agree" {
  var app = with_trusted("a b", each("", "Ab"))
  expect press(edit app, "").contains("Nothing to check")
}

test "g goes from a finding to its letter, ready to be moved" {
  var app = with_trusted("a c b", "Bb,Cc")
  expect press(edit app, "\tgK").contains("agrees") and notation_of(app.outline) == "a b c"
}

test "Enter shows every pair behind a finding, and what to try" {
  var app = with_trusted("a b", "Aaa,Aab,Aba,Ba,Bb,Ab")
  expect press(edit app, "").contains("+3 more")
  screen = press(edit app, "\t\r")
  expect screen.contains("No order of these letters") and screen.contains("Bb before Ab  atlas:5")
  for pair in ["Aaa before Aab", "Aab before Aba", "Aba before Ba", "Ba before Bb"] {
    expect screen.contains("a < b: {pair}")
  }
}

const many = 60

// Each list has two words, which begin as given and end with the list's number.
fn numbered_lists(first: Str, second: Str) -> List<WordList> {
  List.filled_by(many, at => list_of("list{at}", "{first}{at},{second}{at}"))
}

test "all of a problem's pairs can be reached, however many screens they take" {
  beginnings: List<(Text, Text)> =
    each([("B", "A")], [("A", "Ö")], [("A", "B"), ("B", "C"), ("C", "A")])
  lists = beginnings.flat_map(((first, second)) => numbered_lists(first, second))
  var app = App.new(outline_of("a b c"), Lists { trusted: lists })
  expect app.findings.size == 1

  shown = scroll_through(edit app, "\t\r", lists.size)
  for list in lists {
    expect shown.contains("{list.words[0].text} before {list.words[1].text}  {list.name}:1")
  }
}

test "a long circle is shown with every one of its steps" {
  words = "{a_to_z} a".words().list()
  var app = with_trusted(a_to_z, words.join(","))
  shown = scroll_through(edit app, "\t\r", 26)
  expect shown.contains("circle: z < a < b") and shown.contains("x < y < z")
  for next in 1..words.size {
    (first, second) = (words[next - 1], words[next])
    expect shown.contains("{first} < {second}: {first} before {second}  atlas:{next}")
  }
}

test "the panel shows all of a circle's steps if there's room" {
  var app = with_trusted("a b c d e f", "a,b,c,d,e,f,a")
  screen = press(edit app, "")
  expect screen.contains("circle: f < a < b < c < d < e < f")
  for at in 1..=6 { expect screen.contains("atlas:{at}") }
}

test "every problem can be reached, however many screens they take" {
  var app = App.new(outline_of("a"), Lists {
    trusted: List.filled_by(many, at => list_of("list{at}", "Aa,A")),
  })

  shown = scroll_through(edit app, "\t", many)
  expect shown.contains("{many} problems")
  for at in 0..many { expect shown.contains("Aa before A  list{at}:1") }
}

test "every word of the index can be reached, however many screens they take" {
  var app = with_sample("a", List.filled_by(many, at => "A{at}.").join(","))
  shown = scroll_through(edit app, "\t", many)
  for at in 0..many { expect shown.contains("A{at}.") }
}

test "Enter shows the pairs of the problem that's selected" {
  var app = with_trusted("a b c d", "Ba,Ab,Da,Ca,Cd,Cc")

  // The panel behind shows only a problem's first pair.
  expect press(edit app, "\t{down}\r").contains("Cd before Cc  atlas:5")
}

test "a variant is pointed out if nesting it may be what's wrong" {
  var nested = with_trusted("a n/ñ u", "Nu,Ña")
  expect press(edit nested, "").contains("n and ñ count as one letter here")

  var tie_break = with_trusted("a n/ñ u", "Ña,Na")
  screen = press(edit tie_break, "\t\r")
  expect screen.contains("Unnest the variant") and not screen.contains("count as one")
}

const q_and_x = "a c h k ch; q = c h; x = k c"

test "readings follow the letters, unnumbered, in the order added" {
  var app = App.new(outline_of("a/ä s; ß = s s; aa = ä"))
  lines = press(edit app, "").lines().map(line => copy line)
  expect lines[4].contains("2 s")
  expect lines[5].starts_with("│ ß = s s ") and lines[6].starts_with("│ aa = ä ")
}

test "the index shows a reading's parts, which sort wherever they now are" {
  var app = with_sample(q_and_x, "cha,xh,ha,qa")
  screen = press(edit app, "")
  expect index_names(app) == "qa,ha,xh,cha"
  expect has_line(screen, ["qa", " (c·h)·a "]) and has_line(screen, ["xh", " (k·c)·h "])
  _ = press(edit app, "{down}J")
  expect index_names(app) == "ha,qa,xh,cha"
}

test "in Uzbek, a reading parts n from g', with any apostrophe" {
  var app = with_sample("{uzbek}; ng' = n g'", "Qo'qon,Qo\u{2bb}ng\u{2bb}irot,Qo'ng'irot")
  expect press(edit app, "").count(" q·o'·(n·g')·i·r·o·t ") == 2
  expect index_names(app) == "Qo\u{2bb}ng\u{2bb}irot,Qo'ng'irot,Qo'qon"
}

test "a reading doesn't move or nest, and no row moves in among them" {
  keys = each("K", "J", left, right)
  expect arranged(q_and_x, "{to_end}{each("", up)}{keys}") == q_and_x
  expect arranged(q_and_x, "{down.repeat(4)}J") == q_and_x
  expect arranged("s/ś; ß = s s", "{down}J") == "s/ś; ß = s s"
}

test "a part can't be deleted until its reading is, and the refusal isn't a step to undo" {
  var app = App.new(outline_of(q_and_x))
  moved = "a h c k ch; q = c h; x = k c"
  expect press(edit app, "{down}J{down}d").contains("k can't be deleted, since the reading x = k c")
  expect notation_of(app.outline) == moved
  expect arranged(q_and_x, "{down}J{down}du") == q_and_x

  _ = press(edit app, "{to_end}d{up}{up}d")
  expect notation_of(app.outline) == "a h c ch; q = c h"
  _ = press(edit app, "uu")
  expect notation_of(app.outline) == moved
}

test "on a reading, a adds after the last family, and v is refused" {
  expect arranged("a s/ś; ß = s s; æ = a", "{to_end}at u\r") == "a s/ś t u; ß = s s; æ = a"
  var app = App.new(outline_of(q_and_x))
  expect press(edit app, "{to_end}v").contains("A reading can't have variants")
  expect app.dialog is :closed and not app.has_unsaved_changes()
}

test "the selected reading is picked out in the index, and so is a selected part" {
  (keys, expected) = each((to_end, "(kc)"), ("{to_end}{up}", "(ch)"), (down, "ccc"))
  var app = with_sample(q_and_x, "qa,xh,ca"), session = ui.Session.new(usual_size)
  frame = render(edit app, edit session, keys)
  picked = frame.runs().flat_map(line => line.filter(run => run.style.underline))
  expect picked.map(run => copy run.text).join("") == expected
}

test "all of a long reading can be seen at 80 by 24 while it's selected" {
  spelling = "ŵ".repeat(each(1, 2, 20, 58, 200))
  reading = "{spelling} ={" ñ".repeat(each(1, 4, 5, 6, 7, 58, 500))} z"
  var app = App.new(outline_of("{a_to_z} ñ; {reading}"))
  screen = press(edit app, to_end)
  expect screen.words().list().join("").contains(reading.replace(" ", ""))
  expect screen.contains("all keys")
}

test "two readings put the Welsh names in order, and can be undone" {
  names = "Bala,Bangor,Betws-y-coed,Llanberis,Llanelli,Llangefni,Llangollen,Llanidloes"
  circle = "circle: n < ng < n"
  var app = with_names(welsh, names)
  start = press(edit app, "")
  expect start.contains("2 problems") and start.contains(circle)
  expect start.contains("l must come before ng")

  halfway = press(edit app, "=bangor = b a n g o r\r")
  expect halfway.contains("1 problem ") and halfway.contains(circle)

  end = press(edit app, "=Llang = LL a n g\r")
  expect notation_of(app.outline) == "{welsh}; bangor = b a n g o r; llang = ll a n g"
  expect end.contains("│ llang = ll a n g") and end.contains("unsaved changes")
  expect index_names(app) == names and end.contains("agrees with 7 pairs")
  expect has_line(end, ["Llangollen", " (ll·a·n·g)·o·ll·e·n "])

  expect press(edit app, "u").contains(circle)
  expect press(edit app, "U").contains("agrees with 7 pairs")
}

test "in German, ß sorts as ss in the trusted lists too" {
  var app = with_trusted(
    a_to_z,
    "Giesen,Gießen,Giesten,Großalmerode,Grosselfingen,Großenhain,Meisenheim,Meißen",
  )
  expect press(edit app, "=ß = s s\r").contains("agrees with 7 pairs")
}

test "a reading's capitals and accents are treated as in any spelling" {
  expect arranged("ı i ä", "=E\u{301}I  =\u{a0}I A\u{308} \r") == "ı i ä; éi = i ä"
}

test "a reading that's typed with I misses a name whose I is ı" {
  var app = with_sample("a ı i k q r", "Iraq")
  screen = press(edit app, "=Iraq = ı r a k\r")
  expect screen.contains("│ iraq = ı r a k") and has_line(screen, ["Iraq", " ı·r·a·q "])
  expect has_line(press(edit app, "=ıraq = ı r a k\r"), ["Iraq", " (ı·r·a·k) "])
}

test "a curly apostrophe in a reading stops matching the plain one in every name" {
  var app = with_sample("{a_to_z} o' g'", "Zomin,O\u{2018}rtaovul,Pop")
  expect index_names(app) == "Pop,Zomin,O\u{2018}rtaovul"
  _ = press(edit app, "=ng\u{2018} = n g'\r")
  expect index_names(app) == "O\u{2018}rtaovul,Pop,Zomin"
  _ = press(edit app, "u")
  expect index_names(app) == "Pop,Zomin,O\u{2018}rtaovul"
}

test "= may itself be a reading's spelling or a part" {
  expect arranged("a", "== = a\r") == "a; = = a"
  expect arranged("a =", "=x = = a\r") == "a =; x = = a"
}

test "a reading that's refused changes nothing, and the dialog says why and keeps the typing" {
  (typed, reason) = each(
    ("æ", "That isn't a spelling, = and its parts"),
    ("æ =", "That isn't a spelling, = and its parts"),
    ("æ a e", "That isn't a spelling, = and its parts"),
    ("æ=a e", "That isn't a spelling, = and its parts"),
    ("= a e", "That isn't a spelling, = and its parts"),
    ("y bala = b", "That isn't a spelling, = and its parts"),
    (" ", "That isn't a spelling, = and its parts"),
    ("æ = ae", "ae isn't a listed letter or variant"),
    ("æ = æ", "æ isn't a listed letter or variant"),
    ("sz = ß", "ß is a reading, so it can't be a part"),
    ("ß = s z", "ß would be listed twice"),
    ("w = v", "w would be listed twice"),
  )
  var app = App.new(outline_of("{a_to_z}; ß = s s"))
  screen = press(edit app, "={typed}\r")
  expect screen.contains(reason) and screen.contains(typed)
  expect app.dialog is :add_reading and app.typed == typed and not app.has_unsaved_changes()
}

test "a deleted letter may come back as a reading, and a long reading is seen once it's added" {
  var app = App.new(outline_of("{a_to_z}; ß = s s"))
  long = "llanfairpwllgwyngyll = l l a n f a i r p v l l g v y n g y l l"
  screen = press(edit app, "{down.repeat(22)}d=w = v\r={long}\r")
  expect notation_of(app.outline).ends_with(" v x y z; ß = s s; w = v; {long}")
  expect app.dialog is :closed and screen.contains(long)
}

test "a misplacement goes by the parts, and the reading that decides it is given" {
  var app = with_names("{welsh}; ngor = n g o r", "angor,aha,Bangor")
  screen = press(edit app, "")
  expect screen.contains("1 problem ") and screen.contains("n must come before h")
  expect screen.contains("✗ 12 h") and screen.contains("✗ 18 n")
  lines = screen.lines()
  pair = lines.find_where(line => line.contains("angor before aha")) else panic("no pair")
  expect lines[pair + 1].contains("ngor = n g o r")

  _ = press(edit app, "\t\tg")
  expect app.outline.spelling_at(app.selected) == "n"

  mended = press(edit app, "=angor = a ng o r\r")
  expect mended.contains("agrees with 2 pairs") and has_line(mended, ["Bangor", " b·(a·ng·o·r) "])
  expect has_line(press(edit app, "=bangor = b a n g o r\r"), ["Bangor", " (b·a·n·g·o·r) "])
}

// Returns the readings that are given under pairs, from the top of the screen.
fn given_readings(screen: Str) -> Text {
  screen.lines()
    .filter_map(line => copy (try line.cut_text("Is the reading ").1).cut_text(" right here?").0)
    .join("; ")
}

test "a reading is given only if a deciding letter came from it" {
  (words, expected) = each(
    ("x,a", "x = c a"),
    ("c,y", "y = b b a"),
    ("x,y", "x = c a; y = b b a"),
    // The last part decides, after a skipped character and another reading.
    ("x-bbb,x-y", "y = b b a"),
    // Two parts of one reading decide.
    ("by,y", "y = b b a"),
    // A variant decides.
    ("z,x", "z = c á; x = c a"),
    // The deciding letters are just before a reading, or just after one.
    ("bx,ax", ""),
    ("zb,xa", ""),
    // Both steps of a circle have one, though the second is met.
    ("x,a,z", "x = c a; z = c á"),
    // These pairs are neither misplaced nor circular.
    ("xb,x", ""),
    ("ö,x", ""),
  )
  var app = with_trusted("a/á b c; x = c a; y = b b a; z = c á", words)
  expect app.findings.size == 1
  expect given_readings(press(edit app, each("", "\t\r"))) == expected
}

test "? lists the keys until it's pressed again" {
  var app = App.new(outline_of("a"))
  screen = press(edit app, "?")
  expect screen.contains("undo, redo") and has_line(screen, ["=  ", "add a reading"])
  expect not press(edit app, "?").contains("undo, redo")
}

const key_choices: List<Text> = [
  "J",
  "K",
  up,
  down,
  left,
  right,
  "\t",
  "\t\t",
  "\r",
  escape,
  "a",
  "v",
  "ach\r",
  "aö\r",
  "vâ\r",
  "=",
  "=ö = á h\r",
  "=cha = c h a b b b b b b\r",
  "d",
  "dddddd",
  "u",
  "U",
  "g",
  "s",
  "?",
  to_end,
  page_down,
]

type Choice = Int where 0 <= it < key_choices.size
type Choices = List<Choice> where it.size <= 40
type Extent = Int where 1 <= it <= 100

test "whatever is pressed, on a screen of any size, the results are for the current outline" (
  choices: Choices,
  columns: Extent,
  rows: Extent,
) {
  words = list_of("atlas", "Ba,Ab,Áa,Aa,A,Cha,Cö,Ca,Ba,-,\x1b[2J,字")
  var app = App.new(outline_of("a/á b c h"), Lists { sample: words, trusted: [words] })
  var session = ui.Session.new((columns, rows))
  for choice in choices {
    frame = render(edit app, edit session, key_choices[choice])
    expect not frame.text().contains("\x1b")
    expect app.selected < max(app.outline.item_count(), 1)
    expect app.index.map(entry => entry.word)
      == index.sort(app.outline, words.words).map(entry => entry.word)
    expect app.findings[..] == trusted.check(app.outline, [words])
  }
}
