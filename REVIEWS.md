# Reviews

## 2027-01-09, at 2c58ed6

**Tried,** on the built page in headless Chromium:

- 70 generated sets of records, with shuffled rows, tied dates and awkward names, each on three dates.
  The headline, the grid, the delays' summary, the table, the CSV and one sheet all agreed with a
  separate model. Each set downloaded the same after a reload, and after being opened again.
- Files cut short, given twice, in other encodings, and with semicolons, stray quotes or huge ids.
- Sorting, paging, Back, a long drag, addresses typed by hand, two tabs, and 15 widths.
- Ten shapes of 60 releases, 300 fixes and 1,000 sites, with up to 156,000 rows. All met README.md's
  times. Then 100 to 510 releases.

I found no affected customer left out or counted twice, and no wrong release chosen, but for one name
that no vendor would use. A module called `0m,'=1` lost its `'` in one file and not the other, which
hid a loss. The notice named it, and I left such names out of the 70 sets.

### Bugs, worst first

1. **With a few hundred releases, one click freezes the tab for up to minutes.**
   - *Input:* 500 releases, 1.0.0 to 1.9.49, with 50 to a version and a week apart from 2016-01-04. One
     fix, high and in Tax, that's faulty in all ten versions and repaired in patch 25 of each. One row,
     `Acme,Main,Tax,2026-01-01,1.0.25,1.1.0`. Click the ringed square, let go of it, and click Low.
   - *Right:* a few seconds at most. README.md has the grid drawn for up to 500 releases, and ten years
     of weekly patches come to that.
   - *Seen:* the tab was frozen for 52 s, 32 s and 84 s. With the first 200 releases, the square took
     9 s. With 500 releases, 300 fixes and 1,000 sites, clicking a module froze it for three minutes or
     more, in each of three runs. With 510 releases, and so no grid, that click took 0.25 s. The browser
     had no GPU, so other machines' times will differ.
2. **A release with a leading zero is silently renamed, so the advice names one that doesn't exist.**
   - *Input:* the small records of small.tests, with 22.04 for 2.9 and 24.04 for 2.10 throughout.
   - *Right:* Acme's Port site plans 22.04.1 → 24.04.0, with 22.04.2 as "Earliest safe" and 24.04.1 as
     "Move plan to". Those are the vendor's names, which an account manager books and looks up. Or else
     the files are refused with a reason.
   - *Seen:* they open with no word of it. The table and the CSV say 22.4.1 → 24.4.0, 22.4.2 and
     24.4.1, and "Download these records" has the changed names too. Likewise, fix 007 becomes FIX-7.
3. **Tabs show different records when the browser can't keep them.**
   - *Input:* with the small records in two tabs, open a 13 MB installations file in the first.
   - *Right:* README.md says "All of the browser's tabs show the same records", with no exception.
   - *Seen:* the first shows the new records, and says that they won't survive a reload. The second
     changes to the sample, and doesn't say why.

### For the owner to decide

These are gaps that README.md names, or that look deliberate. I tried each.

- **The table and the CSV give two releases that can spoil each other, with no warning** (rule 5). In the
  sample on Nov 6, Orchard Row Grocers have 8.0.8 under "Earliest safe" and 9.0.2 under "Move plan to".
  Taking one and then the other brings back the critical FIX-2259. It's the same for Larkspur Farms, and
  with lesser fixes for Bellwether Mills and Pennyroyal Teas. Only the sheet warns, and the new column
  is there so that account managers needn't open it. Should the row be marked?
- **Long release numbers still push "Move plan to" out of view,** against rule 6 and the ticket. At
  1130 px the table scrolls by 24 px for 2026.10.2 → 2026.11.1. For 10.0.19042 → 11.0.22621 it's 57 px,
  which cuts off most of the column, and it still scrolls at 1200 px.
- **A "safe" release can have a known critical bug** (rule 1). With a fix that's faulty only in 2.0 and
  repaired in 2.0.1, a site on 1.0.0 is recommended 2.0.0, and its plan for 2.0.0 "is safe".
- **Under a filter, "Move plan to" counts hidden fixes** (README.md's open question). Under Payroll,
  Bramble Hotels get "None yet", though 9.0.2 repairs the one fix that's listed. That's the safer answer.
- **A file that's cut short just after a row's last comma opens without a word.** The row reads as having
  no plan, or no repairs. Cut so in Acme's first row, the small records show nobody affected. Only the
  counts in the introduction give it away.
- **A patch number above 65535 is refused** as "2.10.70000 isn't a release such as 8.1.3". Neither the
  message nor README.md gives that limit.

## 2027-01-09, a second look, at 5e42d4b

The code hasn't changed since the review above, so I didn't try its bugs and gaps again.

**Tried,** on the built page in headless Chromium:

- 300 random steps among the filters, the date, Play, the sheets, Back and Forward. After each, the page
  matched a fresh load of its address. Also typed dates, double clicks, and 24 odd names in the address.
- Extra columns beside stray separators and quotes, old Mac line ends, two files joined, dropped files
  and folders, one release, 36 monthly versions, long names, and names that nearly match.
- Scrolling through a sheet of 300 sites and a list of 500 mistakes. None was left out.
- Far and unknown time zones, three languages, blocked storage, a hidden tab, two tabs opening at once, and
  going Back to the page after another tab had erased the records.
- 60 releases with 3,000 fixes, 300 modules, 26 years or 30,000 customers. No step took over 8 s.

### Bugs, worst first

Both use the small records' releases and fixes, on Jan 9, 2027. In both, the files open with no notice,
and a customer who'd lose a fix is left out.

1. **A row with too many cells opens if its last is blank, and an unsafe plan is called safe.**
   - *Input:* these installations, where Acme's modules have a comma for a semicolon.

         customer,site,since,running,planned,modules,notes
         Acme,Depot,2026-03-05,2.9.2,2.10.1,Cold Chain, Routing,
         Birch,Main,2026-02-15,2.9.1,,Cold Chain;Routing,

   - *Right:* refused. Row 2 has eight cells under seven headings, and README.md lists a row "with more
     cells than headings" as a mistake. It is refused if its note isn't blank. Acme uses Routing, so its
     plan loses FIX-12.
   - *Seen:* Routing is dropped. The headline says 0 of 2, and Acme's sheet recommends 2.10.1 and says
     "Their planned upgrade to 2.10.1 is safe."
   - It's the same for an unquoted `Cold Chain;Routing` in a file with semicolons between its cells. It's
     also the same for a fix: give the small records' fixes a last, empty `notes` column, and write
     FIX-12's repairs as `2.10.2, 2.9.2`. Depot leaves the table, and its plan "is safe".
   - files.tests has a row with extra blank cells that opens, so that much looks deliberate.
2. **Two customers whose names differ by ß and ss become one.**
   - *Input:* these installations.

         customer,site,modules,since,running,planned
         Weiß GmbH,Main,Cold Chain;Routing,2026-03-05,2.9.2,2.10.0
         Weiss GmbH,Main,Cold Chain;Routing,2026-04-05,2.10.1,

   - *Right:* 1 of 2 customers, with Weiß GmbH losing the critical FIX-11 and FIX-12, as it does if the
     other is called Weis GmbH. Weiß and Weiss are different surnames. README.md joins names that differ
     in case, spaces or how an accent is typed, and says "Any other spelling is another one."
   - *Seen:* 0 of 1. Weiß GmbH's sheet says that it runs 2.10.1, "the newest release". "Download these
     records" has both rows under Weiß GmbH, so Weiss GmbH is gone.
   - It's rare. WEISS is the capital form of both, so the owner may prefer a notice to telling them apart.

### For the owner to decide

- **A filtered CSV doesn't say that it's filtered.** It has the same name and headings as the whole list.
  In the sample under Low, Bramble Hotels' "Fixes lost" is FIX-2288 alone, without the critical FIX-2231,
  and 25 affected customers are missing. Whoever is sent the file can't tell.
- **Ditto marks in an extra column swallow rows.** If two rows running have a lone `"` under `notes`, the
  second is read as part of the first one's note. An affected customer vanished so, with no notice. It's
  valid CSV, though README.md calls a misplaced quote a mistake.
- **Names that look the same can be two customers,** with no notice like the one for modules. With a
  no-break space in an older row's "Acme Ltd", Acme counts as two, and stays listed for an old plan.
- **A customer's name can leave the browser,** as README.md admits, while the page says of the files
  "They never leave this browser." Reloading a sheet sent `?module=routing&customer=Acme+Haulage` to the host.
- **The finder doesn't put an exact name first.** With Northern Acme before Acme in the file, typing Acme
  and Enter opens Northern Acme's sheet.
- **The browser's Find misses most of a long sheet.** Of 40 sites, six are drawn until it's scrolled, and
  the page has no search for a site.
