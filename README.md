# rewind
A field office and its headquarters have both kept editing their own copies of a database. `rewind`
finds where the two parted, and makes the office's copy identical to the other, its *source*. It
fetches only the pages that either of them changed, so it suits a slow link. The office's own
changes are *stranded* by this, so they're first exported for someone to review and put back.

The disks and the link are simulated. A copy is a folder with 4 KB pages, a log of changes and a
control file, and the link's time is worked out and not waited for.

## Rewind, review and replay
Build the program with `stet build -o rewind`, and put it on your PATH. In an empty folder, make a
database, clone it, and edit both copies:

```sh
rewind create office
seq 50000 | sed 's/.*/set item-& 100 boxes in Amman/' | rewind edit office
rewind clone office hq
printf 'set item-7 60 boxes, 40 sent to Azraq\ndelete item-900\n' | rewind edit office
printf 'set item-7 250 boxes\nset tents 12\n' | rewind edit hq
```

**First, rewind office to match hq.** The bytes sent may differ by a few.

```sh
rewind run office --from hq --export stranded.csv
```
```text
The last shared record is number 50,000. Since then:
  office has made 2 changes to 2 pages
  hq has made 2 changes to 2 pages
office needs 3 of 737 pages.
Exported 2 stranded changes to stranded.csv.
office is now identical to hq.
This run sent 12,922 bytes in 5.2 s: 0.21% of a full copy.
A full copy would send 6,113,626 bytes in 3 min 11 s: 3,018,752 of pages and 3,094,874 of log.
```

An interrupted rewind leaves the copy *half-rewound*. It then refuses to open until you run the
rewind again, which carries on from where it stopped.

**Next, review the stranded changes against hq.**

```sh
rewind review hq stranded.csv > sheet.csv
cat sheet.csv
```
```text
key,status,was,wanted,now,decision
item-7,conflict,100 boxes in Amman,"60 boxes, 40 sent to Azraq",250 boxes,
item-900,clean,100 boxes in Amman,,100 boxes in Amman,take
```

The sheet says what each row `was` before office changed it, what office `wanted`, and what hq holds
`now`. An empty cell means no row. A change is `clean` if hq still holds `was`, and is then set to
`take`. It's `done` if hq already holds `wanted`, and is set to `skip`. Anything else is a
`conflict`, which you have to give a `take` or a `skip`. You can change any decision or `wanted`.

**Last, replay the sheet on hq.** Here `sed` stands in for your spreadsheet, and settles the
conflict at 210 boxes.

```sh
sed '/^item-7,/s/".*"\(,250 boxes,\)/210 boxes\1take/' sheet.csv > decided.csv
rewind replay hq decided.csv
```
```text
Made 2 changes, skipped 0 and found 0 already made.
```

If a taken row has changed again since the review, the replay names it and changes nothing. Once it
has succeeded, another rewind brings the result to office:

```sh
rewind run office --from hq --export stranded-2.csv > report.txt
rewind show office | grep '^item-7 '
```
```text
item-7 210 boxes
```

## Commands
| Command | What it does |
|-|-|
| `run DISK --from SOURCE --export FILE` | Rewinds DISK to match SOURCE, or resumes doing so |
| `compare DISK --from SOURCE` | Says where they parted, and how many pages a rewind would take |
| `review DISK EXPORT` | Prints a sheet that sets exported changes against DISK's rows |
| `replay DISK SHEET` | Makes the changes that the sheet marks `take`, all or none |
| `create DISK` | Makes an empty database |
| `edit DISK [FILE]` | Applies lines of `set KEY VALUE` and `delete KEY`, all or none |
| `show DISK` | Prints the rows |
| `clone DISK STANDBY` | Makes an identical copy |
| `trim DISK --keep N` | Drops all but the newest N records of the log |

With `--max-pages N`, `run` refuses to begin a rewind that needs more than N pages, so that someone
can decide on it. It also takes the link's `--rate` in kilobits a second (256) and its `--latency`
(600ms), and simulates failures with `--drop-after BYTES` and `--cut-power-after WRITES`.

The exit code is 1 for a refusal, and 2 for a wrong command line. It's 3 if the command was
interrupted or a copy was in use or taken away, so run it again. It's 4 for damage, or for a file
that can't be read or written. NOTES.md has the finer rules.

On a 620 MB database of 4 million rows, a rewind after 3,000 changes took 0.3 s and sent 12.5 MB.
With a million changes, a rewind, a review and a replay each took about 2 s and under 600 MB.

## What is proved
These hold for every input. They say what a command does if it succeeds, and what it never does.
They assume that equal hashes mean equal histories, and that random ids differ.

- **A rewind starts from the last shared record.** The source has said that it has that record, and
  not the copy's next one, if there is one. Only a half-rewound copy can go on with no shared
  record, and copies of different databases are refused.
- **The export comes first.** Nothing is written to a copy until its stranded changes have been
  saved and synced, and the export never replaces a file. Each record after the shared one gets one
  row, in order, with its number, time, key and values as they were logged.
- **No other source is trusted on resuming.** Each record in the copy's log is exported, unless that
  source has it. If the control file says that the pages go further than the log, that source has to
  have their last unexported record, or the previous source's last.
- **A half-rewound copy doesn't open.** That state is saved before the pages or the log are
  overwritten with the source's, and stays until the pages have passed their final check. Only `run`
  and `compare` can open a copy that's found in it.
- **Only the planned pages are fetched,** unless the final check fails. A first rewind plans just
  those that either log names since the shared record, or that the copy lists as missing. A resume
  always plans those that were left to fetch, if the source still has them.
- **A rewind ends,** as long as the disk answers, and saves its progress after each reply. If it
  succeeds, it has written every planned page and passed the final check. Its control file is then
  the source's, apart from where the log starts and the copy's own id, which it never changes.
- **Every request and reply is counted** in the bytes that the report is given. Once the source has
  checked its own pages, its files are only reached over the link.
- **`--max-pages` refuses just the rewinds that would begin over it,** and those write no file.
- **A copy's pages are checked before they're built on,** by an edit, a replay, a trim, a review or
  a first rewind.
- **`compare` and `review` write no file,** and nor does the source. The other commands write a copy
  through its open folder, and never by its path.
- **A review** chooses `skip` just when `now` is `wanted`, and `take` just when `now` is `was` and
  isn't `wanted`.
- **A replay** asks for one edit, which gives each taken row its `wanted` and names no other row. It
  only does so if each taken row was found to hold its `now` or its `wanted`.

## What is only tested
The proofs don't show that a command succeeds when it should, so it's only tested that a rewind can
always resume, and that enough tries finish it. These jobs are only tested too:
- Writing a copy's files and reading them back, including the half-rewound state and the source's
  id, what a crash leaves of them, and that the folder that's written is the one that was read.
- Making an edit as it's asked, all or nothing, and logging the right values.
- Looking in the source's log and sending what's found, and reading past damage in a log.
- Telling which pages are missing, damaged, restored or different, and which others a resume needs.
- Reading and writing CSV, and finding a row's `was`, `wanted` and `now`.
- Reading the command line, and all that's printed, including the cost of a full copy.

That a rewound copy's pages are the source's is checked on every run, by each page's checksum and by
their sum. So is the hash of each record that the copy exports, fetches or keeps.

The tests run the real program on a simulated machine, where they kill it, cut the power or fail the
disk at each file operation. `stet test --scripts` runs them, and `stet prove` checks the proofs.

| To find the tests of | Look in src/ for |
|-|-|
| An ordinary rewind, and its budget of bytes | rewind.tests |
| Finding the last shared record | fork.tests |
| `--max-pages` | limit.tests |
| Resuming after any interruption | resume.tests |
| Resuming with a spoiled log, or from another source | resume_spoiled_log.tests, resume_other_source.tests |
| Telling a copy's own source from the others | identity.tests |
| Damaged, partly restored and moved copies | damaged_pages.tests, damaged_log.tests, restored.tests, moved.tests |
| Random histories of three copies | model.tests, resume_histories.tests |
| Reviews, replays and the other commands | review.tests, replay.tests, main.tests |

Their shared helpers are in scene.tests. The scripts in test/ run the built program on large inputs,
and on the example above.

## Known limits
**Backups and duplicates**
- A folder that's duplicated by hand counts as the same copy, so make a standby with `clone`. A
  snapshot that's made of hard links, as by `cp -al`, changes along with its original.
- A half-rewound copy still trusts a source that has been restored from a backup, so a row that the
  source no longer has can be overwritten with no export.
- A partly restored copy is refused, except by `show`, which may print only some of its rows and
  then stop at a page that it calls damaged.
- If a page of such a copy is damaged or lost too, `edit`, `replay`, `trim` and `review` can't tell
  that it was restored. A rewind can miss an unlogged row on that page, or on one that a log names,
  and overwrites it with no export.
- If a copy's control file and pages are restored and its log isn't, the newer records look like an
  edit that crashed, and a rewind, an edit, a replay or a trim erases them with no export.
- A control file that was backed up in mid-rewind makes the copy half-rewound again, and the next
  run overwrites its newer rows with no export. One from mid-edit can undo later changes to that
  edit's pages.
- Replace a copy that's in use by moving its folder, since files that are put inside it are only
  noticed between one write and the next.

**Logs, damage and resuming**
- `trim` doesn't warn that dropping a change that the source lacks bars a rewind for good, so that
  the change can't be exported.
- A copy whose control file is gone or damaged can't resume. If the disk refuses to read a
  half-rewound copy's log, delete that file to resume.
- A try only makes progress if the link carries the opening questions and one page.
- A source whose pages file is cut short is accepted if only zeros were lost, so the rows are right
  but the two files differ in size.
- The source's log from before the copies parted isn't checked. Damage just before that point can be
  refused as log that the copy has dropped. Trim the source up to the shared record to get past it.
- The hashes are 64 bits, which catch accidents but not an attacker.
- A copy that an earlier build made is known only by its path, so another such copy that's put there
  is trusted. If an earlier build was interrupted while it fetched a lost log again, resume from the
  same source, since it didn't save what another would have to have.

**Running unattended**
- `--max-pages` isn't a cap on the bytes sent. A half-rewound copy resumes whatever the limit, with
  all that the source has changed since. The count leaves out the source's log, and damaged pages
  that only the final check finds. A refused run has still sent the questions that `compare` does.
- A nightly run with the same `--export` is refused the second time that it has stranded changes,
  until the last export is moved away.
- A resume doesn't notice that an earlier try's export has been deleted, and doesn't write it again.

**Exports and sheets**
- Whatever a spreadsheet alters passes for your own edit, so open the columns as text. A leading `'`
  protects formulas and numbers, such as `'007`, but not every date, so `MAR12` may come back as
  `Mar-12`.
- A `'` that you type before text with a digit from 0 to 9 is dropped too, so write `''90s stock`
  for `'90s stock`. Don't double it before a plain whole number, with up to 11 digits and no leading
  zero, since `'98` is read as it stands.
- If a rewind exported changes that only "may be stranded", check the clean rows too. They may
  include a change that both copies had, and that the source has since undone.
- `review` may not notice an export that's cut short, and then takes the last row's shortened value,
  or a delete, for what was wanted.
- A sheet isn't tied to a database or marked as used, so replaying it later can bring back a row
  that has since been deleted.
- A review and a replay hold all of their changes in memory. Half a million with the largest keys
  and values took 2.3 GB to review, and 5.5 GB to replay.
