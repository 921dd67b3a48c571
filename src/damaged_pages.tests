// Tests the rewind of a copy whose pages are damaged or lost.
import server/scenarios { power_loss }
import ./scene {
  cut_short, diverge, edit_without_settling, expect_identical_for_good, flip_bit, large_rows,
  link_for_one_page, play, replicated, rewind_office, run, run_with_failing_syncs,
  syncs_to_commit_an_edit,
}

with scenarios

test "a page that neither copy changed is fetched too if it's damaged" {
  play(() => {
    diverge()
    flip_bit("office/pages", 4096 + 100)
    expect run(rewind_office).contains("Also fetched 1 page whose checksum was wrong.")
    expect replicated("office") == replicated("hq")
  })
}

test "a page that only its checksum gives away is fetched for good, whichever sync fails" {
  play(() => {
    diverge()
    flip_bit("office/pages", 4096 + 100)
    syncs = each(0..=36)
    result = run_with_failing_syncs(rewind_office, after: syncs)
    expect result.exit_code == 0 or (result.exit_code == 4 and syncs < 36)
    _ = run(rewind_office)
    expect_identical_for_good()
  })
}

test "pages that are past the end of the file are planned for, and only those" {
  play(() => {
    _ = run("create hq")
    _ = run("edit hq", large_rows(0, 11, "a"))
    _ = run("clone hq office")
    (size, needed) = each((0, "6 of 6"), (2 * 4096, "4 of 6"), (6 * 4096 - 1, "1 of 6"))
    cut_short("office/pages", size)
    expect run(rewind_office).contains("office needs {needed} pages.")
    expect replicated("office") == replicated("hq")
  })
}

test "a lost page is fetched over a link that couldn't carry every page's checksum too" {
  play(() => {
    _ = run("create office")
    _ = run("edit office", large_rows(0, 300, "a"))
    _ = run("clone office hq")
    cut_short("office/pages", 149 * 4096)
    expect run("{rewind_office} {link_for_one_page}").contains("office needs 1 of 150 pages.")
    expect replicated("office") == replicated("hq")
  })
}

test "a shared edit's pages are planned for if lost pages keep it from settling" {
  play(() => {
    _ = run("create office")
    _ = run("edit office", large_rows(0, 11, "a"))
    edit_without_settling("office", "set blankets 300")
    _ = run("clone office hq")
    cut_short("office/pages", 5 * 4096)

    report = run(rewind_office)
    expect report.contains("office needs 2 of 6 pages.") and not report.contains("checksum")
    expect replicated("office") == replicated("hq")
  })
}

test "lost pages are fetched for good, even if a later page's edit hadn't settled" {
  play(() => {
    _ = run("create office")
    _ = run("edit office", large_rows(0, 11, "a"))
    edit_without_settling("office", "set tents 1")
    _ = run("clone office hq")
    cut_short("office/pages", 4096)

    // If the rewind settled that edit, the first sync to fail would be that of the edit's page.
    _ = run_with_failing_syncs(rewind_office, after: 3)
    _ = run(rewind_office)
    power_loss()
    expect run("show office") == run("show hq")
  })
}

test "lost pages come back for good, wherever an edit stopped and whichever sync fails" {
  play(() => {
    diverge()
    (pages_left, is_lost_first) = (each(1, 3, 5), each(false, true))
    if is_lost_first { cut_short("office/pages", pages_left * 4096) }

    // This splits page 2, so it adds one at the end. It's left unsettled, or else it finishes.
    lines = large_rows(0, 3, "z").replace("item", "a")
    _ = run_with_failing_syncs(
      "edit office",
      after: each(syncs_to_commit_an_edit, 99),
      input: lines,
    )
    if not is_lost_first { cut_short("office/pages", pages_left * 4096) }

    syncs = each(0..=32)
    result = run_with_failing_syncs(rewind_office, after: syncs)
    expect result.exit_code == 0 or (result.exit_code == 4 and syncs < 32)
    _ = run(rewind_office)
    expect_identical_for_good()
  })
}
