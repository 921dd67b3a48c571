// Tests the commands that build on a copy's rows, when only some of its files have been restored.
import server/scenarios { run_command, write_file }
import ./scene { contents, failure, files, play, run }

with scenarios

const wrong_pages = "office's pages aren't the ones that its log describes"

fn rows(count: Int, name: Str, value: Str) -> Text {
  List.filled_by(count, i => "set {name}-{i + 1} {value}\n").join("")
}

test "a copy with an older control file isn't changed, and its rows can still be shown" {
  play(() => {
    _ = run("create office")
    _ = run("edit office", rows(500, "item", "100 boxes in Amman"))
    backup = contents("office/control")
    _ = run("edit office", rows(200, "water", "500 litres in Azraq"))
    write_file("office/control", backup)
    write_file("sheet.csv", "key,wanted,now,decision\nblankets,20,,take\n")

    before = files("office")
    command = each("edit office", "replay office sheet.csv", "trim office --keep 500")
    expect run_command(command, input: rows(200, "blanket", "20 bales in Zaatari"))
      == failure(4, wrong_pages)
    expect files("office") == before
    expect run_command("show office").stdout.starts_with("item-1 100 boxes in Amman\n")
  })
}

test "a review of older pages doesn't call a conflict clean" {
  play(() => {
    _ = run("create office")
    _ = run("edit office", "set item-90 100 boxes")
    backup = contents("office/pages")
    _ = run("edit office", "set item-90 5 left")
    write_file("office/pages", backup)
    write_file("a.csv", "record,key,before,after\n2,item-90,100 boxes,\n")
    expect run_command("review office a.csv") == failure(4, wrong_pages)
  })
}

test "a copy with another database's pages isn't edited" {
  play(() => {
    for disk in ["office", "other"] { _ = run("create {disk}") }
    _ = run("edit other", "set rice 1350")
    write_file("office/pages", contents("other/pages"))
    expect run_command("edit office", input: "set tents 12\n") == failure(4, wrong_pages)
    expect run("show office") == "rice 1350\n"
  })
}
