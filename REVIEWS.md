# Reviews

## 2027-01-08, at b75d266

One bug, which is about speed. No wrong answer was found.

### Bug: `rota` takes 9 minutes for 100 squares, where `remaining` takes 0.1 seconds

**Input.** The example's two seasons, with a 5-hour dawn, day and dusk target in each, and 2 days
between visits. There are 100 squares, and 25 volunteers with 1,500 free times of 30 to 120 minutes.
Run this in a copy of example/, and then `birdsurvey rota . --now "2027-03-31 12:00"`.

```python
import json, random
from datetime import datetime, timedelta
p = json.load(open("protocol.json"))
p.update(squares=[f"SK{n}" for n in range(100)], days_apart=2)
p["windows"]["day"] = {"from": "sunrise+200", "to": "sunset-120"}
p["targets"] = [{"name": f"{s} {w}", "seasons": [s], "windows": [w], "minutes": 300}
                for s in p["seasons"] for w in p["windows"]]
json.dump(p, open("protocol.json", "w"))
random.seed(1)
with open("free.csv", "w") as free:
    print("square,observer,start,end", file=free)
    for n in range(1500):
        minute = random.choice([300, 660, 1120]) + random.randrange(150)
        start = datetime(2027, 4, 1) + timedelta(days=random.randrange(61), minutes=minute)
        end = start + timedelta(minutes=random.randint(30, 120))
        print(f",V{n % 25},{start:%F %R},{end:%F %R}", file=free)
```

**The right answer** is a rota in seconds. README.md says that six targets in one year take about a
second for 1,000 squares, and that a rota "slows in the same cases" as finding the remaining dates.
That isn't slow here: `remaining` takes 0.1 seconds on these files. The owner accepted an exact search
with no time limit, but that was before there was a rota.

**What it did.** It printed nothing for 9 minutes 21 seconds, and then gave a rota. With all of the
free times on the quarter hour, it took 104 seconds. With the times above and `days_apart` 3, it took 84.

### For the owner to decide

Each of these was seen. They're documented limits, or mistakes in a file that the program can't be sure
of. They use the example, with `--now "2027-05-22 12:00"`, unless they say otherwise.

1. **Should `--without` mark a sent trip that it drops or shortens?** For SK22, let only Gus be free on
   23 May 05:00-06:30, and Eli on the 31st 05:00-06:00. Both get a trip. `--without Eli` lists
   neither, and doesn't say that Gus's has gone. This is the open question in NOTES.md.
2. **Should `--without` need `--now`?** With a later time, such as the default, it takes the volunteer
   off a different rota, with no warning. Add Hal for SK13 on 23 May 05:00-08:00, and the rota has no
   trip for Dee. `--without Eli --now "2027-05-24 12:00"` gives her one on the 28th. README.md says to
   keep the same time, but the rota doesn't print the time that it used.
3. **Should an unlikely sun table get a warning?** With sunsets on a 12-hour clock (`07:39` for
   `19:39`), Eli's outing of 17 April, 05:45-08:00, meets SK22's dusk target. Swapped sunrise and
   sunset columns are accepted too. A file that's cut off after its last comma loses 31 May's dusk.
4. **Should a name with a line break be refused?** Add these two rows to outings.csv, with ditto marks
   for the name. They're read as one row with a quoted name, so the first outing is lost with no
   warning, and SK22 has 2 of 3 targets when it should be finished.

       SK22,",2027-05-10 05:30,2027-05-10 07:30
       SK22,",2027-05-18 20:10,2027-05-18 21:10

5. **Should names that nearly match get a warning?** Book `dee` in SK23 on 28 May 06:00-07:00, and `Dee`
   is still sent to SK13 at 06:00. So she is if one file has a no-break space after her name, which
   can't be seen.
6. **Is the limit on overlapping windows acceptable?** Take 1 to 10 June, with sunrise at 04:40, sunset
   at 21:30 and `days_apart` 0. Two 120-minute targets have `sunset+60` to `sunset+480`, and
   `sunrise-30` to `sunrise+180`. As of noon on 1 June, with Ann free from 22:00 to 08:00, the rota
   meets one target, though a second trip at 05:30-07:30 would finish the square.
7. **Is the limit on serving squares in turn acceptable?** Let only Ann be free, anywhere, on 28 May
   05:00-07:00, and Bo for SK13 on the 31st 05:00-07:00. Ann gets SK13 and nobody goes to SK22, though
   Bo could do SK13 and Ann SK22. README.md gives both of these limits.

### What else was tried

- About 6,000 random small atlases went through the built command, against a new brute-force model.
  They had ties, bookings, bad weather, travel, `shortest_visit`, midnight, a leap day and `--without`,
  but no overlap between two dates' windows. Both rota tables and the totals in `visits` all agreed.
- Odd files and options: byte order marks, line endings, other encodings, open quotes, repeated rows,
  columns and JSON keys, odd names, time formats and zones, years 0 and 9999, and huge numbers. Trips
  and remaining dates were right on the nights of both clock changes.
- The example's protocol with 800 squares and 5,000 rows of free hours, in six shapes, took at most
  2 seconds.
- A program that calls the library, with the first and last `Minute`, no squares, no targets, no free
  hours, and two squares with one name.

## 2027-01-08, a second review, at 44fe2e6

Two more bugs, both seen in `remaining`, whose dates the first review didn't check. The code is the same,
so everything above is still open.

### Bug: `remaining` takes minutes for a four-year atlas of 100 squares, though its targets are short

**Input.** Dawn, day, dusk and night targets of 3 hours, for an early and a late season, each spread
over four years. Each square has 20 outings from the first year. Run this in a copy of example/, and
then `birdsurvey remaining . --now "2027-08-01 12:00"`.

```python
import json, random
from datetime import datetime, timedelta
p = json.load(open("protocol.json"))
years, parts = range(2027, 2031), {"early": ("04-01", "05-31"), "late": ("06-01", "07-31")}
p["squares"] = [f"SK{n}" for n in range(100)]
p["windows"].update(day={"from": "sunrise+200", "to": "sunset-120"},
                    night={"from": "sunset+90", "to": "sunset+210"})
p["seasons"] = {f"{s}{y}": {"first": f"{y}-{a}", "last": f"{y}-{b}"}
                for y in years for s, (a, b) in parts.items()}
p["targets"] = [{"name": f"{s} {w}", "seasons": [f"{s}{y}" for y in years], "windows": [w],
                 "minutes": 180} for s in parts for w in p["windows"]]
json.dump(p, open("protocol.json", "w"))
days = [datetime(y, 4, 1) + timedelta(n) for y in years for n in range(122)]
with open("sun.csv", "w") as sun, open("outings.csv", "w") as outings:
    print("square,date,sunrise,sunset", *(f",{d:%F},05:30,20:30" for d in days), sep="\n", file=sun)
    print("square,observer,start,end", file=outings)
    random.seed(1)
    for n in range(2000):
        minute = random.choice([300, 660, 1170, 1320]) + random.randrange(90)
        start = random.choice(days[:122]) + timedelta(minutes=minute)
        end = start + timedelta(minutes=random.randint(20, 120))
        print(f"SK{n % 100},V{n % 100},{start:%F %R},{end:%F %R}", file=outings)
```

**The right answer** is a report in seconds, as `visits` takes 0.1. The owner accepted an exact search
with no time limit, but README.md warns only of targets that "each need many visits", and these need
one or two. For four such targets it gives 4 ms a square at 2 hours, and 0.1 seconds at 5.

**What it did.** It hadn't finished after 9 minutes and 2.5 GB, when I stopped it. `--square SK0` took
18 seconds and 1.1 GB. With 2-hour targets, each of which one visit can meet, the 100 squares took 98
seconds. So did `rota`, with just the example's three rows of free hours, all of them past.

### Bug: the suggested way asks a volunteer for 120 minutes where 75 finish the square

**Input.** Add this target to the example, and run
`birdsurvey remaining . --now "2027-05-22 12:00" --square SK22`.

    { "name": "total", "seasons": ["early", "late"], "windows": ["dawn", "dusk"], "minutes": 360 }

**The right answer** asks for a total of 75 minutes on 22 May. SK22 has 165 already, and the 120 of
late dawn on the 29th count toward the total too. README.md says that "volunteers aren't asked for more
minutes than are needed, in the plan". NOTES.md allows that the way may not have the fewest minutes,
but these 45 can be dropped with nothing else changed. With outings of 20:06-21:21 on the 22nd and
04:22-06:22 on the 29th, `visits` shows 4 of 4. `rota` gives just those trips, if people are free then.

**What it did.**

    One way:
      Sat 2027-05-22  dusk        45 min  within 20:06-22:06
        and           total      120 min  within 20:06-22:06
      Sat 2027-05-29  late dawn  120 min  within 04:22-07:52
        and           total       75 min  within 04:22-07:52

### For the owner to decide

Each of these was seen, and breaks no written rule. They use the example, with
`--now "2027-05-22 12:00"`.

1. **Should a trip have a longest length?** Add a 30-minute target for the late season, from `sunrise`
   to `sunset`, which joins dawn and dusk into one visit. Let only Gus be free, for SK22, from 23 to 31
   May. He's sent out on the 23rd from 05:59 to 20:53, nearly 15 hours, for the 165 minutes of dawn
   and dusk that it lacks. In another case a trip waited out 12 hours of bad weather, though its
   volunteer was free all of the next day, which was fair.
2. **Should a mistyped year get a warning?** Add `,2026-05-20 05:00,2027-05-20 09:00` to weather.csv.
   Every square drops to 0 of 3 and "can't be finished", SK12 included. Add
   `SK22,Eli,2026-05-10 05:30,2026-05-10 07:30` to outings.csv, and it earns nothing. Neither gets a
   warning, as an outing in the future does.
3. **Should one person in two squares at once get a warning?** Copy Eli's SK22 outing of 17 April to
   SK23, as when a row is corrected and the old one is left in. Both earn it, and SK23 is finished.
4. **Should a target that can never be met be refused?** Give dusk a `shortest_visit` of 450 for 45,
   though its window is 120 minutes long. No square can be finished, and nothing says why. A window
   that never opens, such as `sunrise+60` to `sunset-1200`, does the same.
5. **Should `remaining` say when a date's lines share their minutes?** In the plan above, "120 min and
   75 min" on the 29th means 120 in all. In case 1, "120 min and 45 min" means 165.

### What else was tried

- About 43,000 random one-square atlases went through the built command, against a new brute-force
  model. It checked each date, length and hours that `remaining` lists, the valid parts in `outings`,
  the totals in `visits`, and which protocols are refused. It didn't check the suggested way's minutes,
  the counted parts or the rota. About 3,000 had overlapping dates' windows. They had polar days,
  shuffled sun rows, a square's own sun table, and ten time zones, with clock changes at midnight and
  of 30 and 120 minutes. All agreed.
- That leaves out days whose sunset is 24 hours or more after sunrise by the clock, which my generator
  made across a clock change. Those are read as very short days, as NOTES.md's rule for a sunset says.
- A four-year atlas with four 2-hour targets, and a sun table for each of 1,000 squares, took 3 seconds
  for `remaining` and 9 for `rota`. One square with up to 200 short outings took under a second.
- In weather.csv: spaces in the header, rows with too few or too many cells, and `24:00`.
