# rewind
Finds where two copies of a database parted ways, and brings one back in line by fetching only the
pages that either of them changed. The changes that this strands are exported for review first,
and the approved ones can then be put back.

Build it with `stet build -o rewind`, and put it on your PATH. Then make a database, clone it, and
edit both copies:

    rewind create office
    seq 50000 | sed 's/.*/set item-& 100 boxes in Amman/' | rewind edit office
    rewind clone office hq
    printf 'set item-7 60 boxes, 40 sent to Azraq\ndelete item-900\n' | rewind edit office
    printf 'set item-7 250 boxes\nset tents 12\n' | rewind edit hq
    rewind run office --from hq --export stranded.csv

The last command prints this, give or take a byte:

    The last shared record is number 50,000. Since then:
      office has made 2 changes to 2 pages
      hq has made 2 changes to 2 pages
    office needs 3 of 737 pages.
    Exported 2 stranded changes to stranded.csv.
    office is now identical to hq.
    This run sent 12,922 bytes in 5.2 s: 0.21% of a full copy.
    A full copy would send 6,113,626 bytes in 3 min 11 s: 3,018,752 of pages and 3,094,874 of log.

stranded.csv has a row for each stranded change, with its time and its values before and after.
To see a rewind interrupted, add `--drop-after 8000` the first time that you run it. Then
`rewind show office` is refused until you've run it again.

| Command | What it does |
|-|-|
| `run DISK --from SOURCE --export FILE` | Rewinds DISK to match SOURCE, or resumes doing so. It also takes `--max-pages N`, below |
| `compare DISK --from SOURCE` | Says where they parted and how many pages it would take, and changes nothing |
| `review DISK EXPORT` | Prints a sheet that sets exported changes against DISK's rows, and changes nothing |
| `replay DISK SHEET` | Makes the changes that the sheet marks `take`, all or none |
| `create DISK` | Makes an empty database |
| `edit DISK [FILE]` | Applies lines of `set KEY VALUE` and `delete KEY`, all or none |
| `show DISK` | Prints the rows |
| `clone DISK STANDBY` | Makes an identical copy |
| `trim DISK --keep N` | Drops all but the newest N records of the log |

A simulated disk is a folder, with 4 KB pages, a log and a control file. The link's time is worked
out and not waited for. `run` takes `--rate` in kilobits a second (256) and `--latency` (600ms), and
simulates failures with `--drop-after BYTES` and `--cut-power-after WRITES`.

A half-rewound copy remembers which copy its source is, and trusts no other to have had its changes.
Each `create` and `clone` makes a new copy, which stays that copy when it's edited, trimmed,
rewound, moved or renamed. There are two limits:
- A folder that's duplicated by hand counts as the same copy, so make a standby with `clone`.
- A copy that an earlier build made is known only by its path, so another such copy that's put there
  is trusted. Its clones don't have that limit.

Damaged and lost pages are fetched too. But a copy that hasn't begun a rewind is refused, by `run`
and `compare`, if its pages may have rows that its log doesn't, as when only some of its files were
restored from a backup. If a page is damaged or lost, that's told by an intact page that differs
from the source's, though neither log names it since the fork. So an unlogged row on a page that a
log names, or on the damaged page itself, can then go unseen, and is overwritten with no export.

`edit`, `replay`, `trim` and `review` read every page first, and refuse a copy whose pages are all
intact but aren't its log's. `show` doesn't, so that its rows can be rescued. If a page is damaged
or lost too, they can't tell, and go ahead unless that page itself stops them. The check takes about
0.1 s for 250 MB of pages in the system's cache.

A command finishes on the copies that it opened, even if they're moved and others take their place,
or else it exits with 3. Either way, the newcomer is untouched.

A half-rewound copy resumes from its own source, whatever its log file now holds, and exports what
it can read of any changes that the source has dropped. Another source is refused until the copy can
export all that it may lack.

The exit code is 1 for a refusal, 2 for a wrong command line, 3 if the command was interrupted or a
copy was in use or taken away (run it again), and 4 for damage or a file that can't be read or
written. If only the report can't be printed, it's 101, or 141 for a closed pipe.

On a 620 MB database of 4 million rows, a rewind after 3,000 changes took 0.3 s of real time and
13 MB of memory, and sent 12.5 MB. After a million changes on each side, it took 2 s and 170 MB.

## Limiting a rewind that runs unattended
With `--max-pages N`, `run` refuses to begin a rewind that needs more than N pages, so that someone
can decide on it. N is a whole number from 0 up, and what counts is the number that `compare` gives.
In the example above, `--max-pages 2` would print what `compare` does, and then exit with 1 and:

    rewind: office needs 3 pages, and --max-pages is 2

Neither copy is changed, and no export is written. To go ahead, run it again with a higher limit or
with none, since the limit isn't remembered. A rewind that's within its limit runs as usual.

It isn't a cap on the bytes sent:
- **A half-rewound copy always resumes, whatever the limit,** since it can't be opened until it has.
  That includes all that the source has changed since the interruption. `compare` says how much.
- The count leaves out the source's log, and damaged pages that only the final check finds.
- A refused run has still sent the questions that `compare` does.

## Putting the stranded changes back
Once office has been rewound, as above, review its export on hq:

    rewind review hq stranded.csv > sheet.csv

The sheet has a row for each key, with what it `was` before office's first change, what office
`wanted` after its last, and what hq holds `now`. An empty cell means no row.

    key,status,was,wanted,now,decision
    item-7,conflict,100 boxes in Amman,"60 boxes, 40 sent to Azraq",250 boxes,
    item-900,clean,100 boxes in Amman,,100 boxes in Amman,take

| Status, in the sheet's order | What hq holds | Decision that's filled in |
|-|-|-|
| `conflict` | Neither `was` nor `wanted` | None |
| `clean` | `was`, and not `wanted` | `take` |
| `done` | `wanted` | `skip` |

Give each conflict a `take` or a `skip`. You can change any decision or `wanted`, so to merge these
two counts, make item-7's `wanted` `210 boxes`, and take it. Then replay the sheet on hq, and rewind
office again to fetch the result:

    rewind replay hq sheet.csv
    rewind run office --from hq --export stranded-2.csv

The replay prints `Made 2 changes, skipped 0 and found 0 already made.` A taken row is set to
`wanted`, or deleted if that's empty, and logged as an ordinary edit. One that holds `wanted` counts
as already made. If any other taken row no longer holds `now`, nothing is changed, and the refusal
names each such key and what it holds. Review again, or correct those rows of the sheet.

**Whatever a spreadsheet alters passes for your own edit.** If it saves `MAR12` as the date
`Mar-12`, that's the value or the key that's replayed. So open the columns as text. A `'` mark
protects what would run as a formula or change as a number, such as `'007`, but not every date.

A `'` that you type before text with a digit is taken for a mark too, so double it to keep it. In a
sheet, `'90s stock` is read as `90s stock`, and `''90s stock` as `'90s stock`. Only 0 to 9 count as
digits. Don't double it before a plain whole number, with up to 11 digits and no leading zero, since
that's never marked: `'98` is read as `'98`, and `''98` as `''98`.

Either file may be saved as UTF-8 CSV with commas or semicolons, with its rows and columns in any
order, and with columns of your own. `review` needs `record`, `key`, `before` and `after`, and
`replay` needs `key`, `wanted`, `now` and `decision`. Spaces around a cell are dropped, and the
marks are undone. A bad file is refused at its first bad line.

If a rewind exported changes that only "may be stranded", check the clean rows too. They may include
a change that both copies had, and that hq has since undone.

A million changes to as many rows took 2 s and 380 MB to review, and 2 s and 590 MB to replay. Half
a million with the largest keys and values took 8 s and 2.3 GB, and then 10 s and 5.5 GB.

## Known limits
**Backups and duplicates**
- A source that's restored from a backup is still trusted by a copy that's half-rewound from it, so
  a row that it no longer has can be overwritten with no export.
- If a copy's control file and pages are restored and its log isn't, the newer records look like an
  edit that crashed, and a rewind, an edit, a replay or a trim erases them with no export.
- A control file that was backed up in mid-rewind makes the copy half-rewound again, and the next
  run overwrites its newer rows with no export. One from mid-edit can undo later changes to that
  edit's pages.
- A snapshot that's made of hard links, as by `cp -al`, changes along with its original.
- Replace a copy that's in use by moving its folder, since files that are put inside it are only
  noticed between one write and the next.

**Logs and damage**
- `trim` doesn't warn that dropping a change that the source lacks bars a rewind for good, so that
  the change can't be exported.
- A source whose pages file is cut short is accepted if only zeros were lost, so the rows are right
  but the two files differ in size.
- Damage to the source's log just before the fork can be refused as log that the copy has dropped,
  though both have the last shared record. Trimming the source up to that record gets past it.
- If the disk refuses to read a half-rewound copy's log, delete that file to resume.
- If an earlier build was interrupted while it fetched a lost log again, resume from the same
  source, since it didn't save what another would have to have.

**Exports and sheets**
- A nightly run with the same `--export` is refused the second time that it has stranded changes,
  until the last export is moved away.
- A resume doesn't notice that an earlier try's export has been deleted, and doesn't write it again.
- `review` may not notice an export that's cut short, and then takes the last row's shortened value,
  or a delete, for what was wanted.
- A sheet isn't tied to a database or marked as used, so replaying it later can bring back a row
  that has since been deleted.

## How sure it is
The proofs say what a run does if it succeeds, and what it never does. That it succeeds when it
should is only tested. So is what reaches a copy's files: that its pages, log and control file are
written as asked and read back the same, and what a crash leaves of them. That a rewound copy's
pages are the source's is checked on every run.

**Proved:**
- **The last shared record.** The source has said that it has the record that's found, and that it
  doesn't have the copy's next one, if there is one. The search only reports that none is shared
  once it has asked as far back as one of the logs goes. How the source looks in its log is only
  tested. That equal hashes mean equal histories is assumed.
- **The refusals.** Copies of different databases are refused. No rewind begins until the last
  shared record has been found, and the copy has passed a check for rows that its log doesn't have.
  What that check finds is only tested.
- **The page limit.** No rewind begins that plans to fetch more pages than the limit, and a run that
  the limit refuses writes no file. The limit never refuses a rewind that's within it, or a copy
  that's half-rewound. Reading N, and printing the number of pages and the refusal, are only tested.
  So is the rule that a rewind within its limit prints, exports and sends the same as without one.
- **The export's rows.** Each record in the copy's log after the last shared one gets one row, in
  order, with its number, time, key and values as they were logged. The word for the kind of change,
  the CSV's quoting, and that an edit logs the right values are only tested.
- **The export on resuming.** If no shared record is found, the copy's whole log is exported, unless
  it's incomplete or damaged, or ends before the source's starts. On resuming from another source,
  each record up to where the copy's log now ends is exported, unless that source has it. If the
  control file says that the pages go further than the log, that source has to have their last
  unexported record, or the previous source's last. Saving those two, and finding what can be read
  of a damaged log, are only tested.
- **Partly restored copies.** No copy is edited, replayed to, trimmed or reviewed until its pages
  have passed their check, or that check has found one damaged or lost. What the check finds, and
  telling an older pages file from one that's cut short, are only tested.
- **Copies that move.** No file but the export is written by its path, and the rest are written
  through an open folder. That it's the folder that was locked and read is only tested.
- **Which copy is which.** A rewind never changes the id that tells a copy from the others.
  Remembering the source's id, and that the other commands keep an id or choose a new one, are only
  tested. That random ids differ is assumed.
- **The export comes first.** If `run` finds stranded changes, it writes nothing to a copy until
  their export has been saved and synced. The export never replaces a file.
- **A half-rewound copy doesn't open.** A copy is marked half-rewound before its pages or log are
  overwritten with the source's, and the mark stays until the pages have passed their final check.
  Only `run` and `compare` can open a copy on which that mark is found. Reading the mark back, and
  the check itself, are only tested.
- **The pages sent.** With a shared record, a rewind plans to fetch just those of the source's pages
  that either log names since then, or that the copy lists as missing. But on resuming, the source's
  log adds none if it hasn't changed since the last plan. If it has, and the copy's log is behind
  its pages, it adds those named since that plan, or those whose checksums differ. Choosing between
  those two is only tested. A rewind asks for no other pages unless the final check fails. The plan
  always has the pages that an interrupted run had left to fetch, if the source has them. It's only
  tested that the copy lists the right pages as missing, that the source's list crosses the link
  unchanged, and that checksums pick out the right pages.
- **Finishing.** Every loop of a rewind ends, as long as the disk answers. Its progress is saved
  after each reply of log or pages, and each reply of pages is written first. A rewind that succeeds
  has written every planned page and passed the final check, and its control file is the source's,
  apart from its own id and where the log starts. That the fetched log is written to the copy, and
  that enough tries add up to a whole rewind, are only tested.
- **The bytes.** Once the source has checked its own pages, its files are only reached by a request
  over the one link. That counts each request and reply, with 4 bytes for each one's size, and the
  report is given its final count. The printed text and the cost of a full copy are only tested.
- **Only reading.** `compare` and `review` write no file. Nor does planning a rewind, or the source
  when it answers. They only read, lock and sync files.
- **A review's decisions.** It chooses `skip` just when `now` is `wanted`, and `take` just when
  `now` is `was` and isn't `wanted`. Finding those three values, and sorting and printing the sheet,
  are only tested.
- **A replay's changes.** It writes nothing but one edit, which gives each taken row its `wanted`
  and changes no other row. That's only made if each taken row was found to hold its `now` or its
  `wanted`. A row that's read is taken just when its decision is `take`, and no key is taken twice.
  Reading the sheet, looking up the rows, and that an edit does as it's asked, all or nothing, are
  only tested.

**Checked on every run:** each page's checksum on both copies, their sum against the source's, and
the hash of each record that the copy exports, fetches or keeps. Before a rewind begins, the copy's
pages also have to add up to its own sum. If one is damaged, the intact ones that neither log names
have to add up as the source's do. The hashes are 64 bits, which catch accidents but not an
attacker. The source's log from before the fork isn't checked.

**Tested:** resuming after a kill, a power loss or a failing disk at each file operation, after a
link that drops once or on every try, after the source has been edited or trimmed, and after the
copy's pages or log have been damaged or lost. A failure of each sync is tried together with those
mishaps. Other tests damage each record, mix a copy's files from three backups in every way, or
damage the pages of a copy that has been partly restored. Each command's copies are moved, replaced
or deleted before each of its file operations.

Random histories of three copies are compared with a model, for the shared record, the export, the
number of pages, the refusals for missing log or for size, and the final files. Others leave rewinds
unfinished, rename and replace copies, and resume from any of them. Others again spoil the log
between tries, and check that no row is lost, that the copy's own source is never refused, and that
an interruption adds no pages. There are also tests of the byte counts, the B+tree and commands that
run at once.

Reviews of random exports are compared with a model. Replays are tried with a kill, a power loss or
a failing disk at each file operation, beside other commands, and twice in a row. That an untouched
sheet gives back a copy's rows, if the source has changed nothing, is tested on random keys and
values full of quotes, marks and separators, and on a million changes.

NOTES.md has the rules that must always hold, and the smaller ones.
