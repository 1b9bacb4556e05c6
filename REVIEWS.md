# Reviews

## 2027-01-08, at b75d266

One bug, which is about speed. No wrong answer was found.

### Bug: `rota` takes 9 minutes for 100 squares, where `remaining` takes 0.1 seconds

**Input.** The example's two seasons, with a 5-hour dawn, day and dusk target in each, and 2 days
between visits. There are 100 squares, and 25 volunteers with 1,500 free times of 30 to 120 minutes.
Run this in a copy of example/, and then `birdsurvey rota . --now "2027-03-31 12:00"`.

```python
import json, random
from datetime import datetime, timedelta
p = json.load(open("protocol.json"))
p.update(squares=[f"SK{n}" for n in range(100)], days_apart=2)
p["windows"]["day"] = {"from": "sunrise+200", "to": "sunset-120"}
p["targets"] = [{"name": f"{s} {w}", "seasons": [s], "windows": [w], "minutes": 300}
                for s in p["seasons"] for w in p["windows"]]
json.dump(p, open("protocol.json", "w"))
random.seed(1)
with open("free.csv", "w") as free:
    print("square,observer,start,end", file=free)
    for n in range(1500):
        minute = random.choice([300, 660, 1120]) + random.randrange(150)
        start = datetime(2027, 4, 1) + timedelta(days=random.randrange(61), minutes=minute)
        end = start + timedelta(minutes=random.randint(30, 120))
        print(f",V{n % 25},{start:%F %R},{end:%F %R}", file=free)
```

**The right answer** is a rota in seconds. README.md says that six targets in one year take about a
second for 1,000 squares, and that a rota "slows in the same cases" as finding the remaining dates.
That isn't slow here: `remaining` takes 0.1 seconds on these files. The owner accepted an exact search
with no time limit, but that was before there was a rota.

**What it did.** It printed nothing for 9 minutes 21 seconds, and then gave a rota. With all of the
free times on the quarter hour, it took 104 seconds. With the times above and `days_apart` 3, it took 84.

### For the owner to decide

Each of these was seen. They're documented limits, or mistakes in a file that the program can't be sure
of. They use the example, with `--now "2027-05-22 12:00"`, unless they say otherwise.

1. **Should `--without` mark a sent trip that it drops or shortens?** For SK22, let only Gus be free on
   23 May 05:00-06:30, and Eli on the 31st 05:00-06:00. Both get a trip. `--without Eli` lists
   neither, and doesn't say that Gus's has gone. This is the open question in NOTES.md.
2. **Should `--without` need `--now`?** With a later time, such as the default, it takes the volunteer
   off a different rota, with no warning. Add Hal for SK13 on 23 May 05:00-08:00, and the rota has no
   trip for Dee. `--without Eli --now "2027-05-24 12:00"` gives her one on the 28th. README.md says to
   keep the same time, but the rota doesn't print the time that it used.
3. **Should an unlikely sun table get a warning?** With sunsets on a 12-hour clock (`07:39` for
   `19:39`), Eli's outing of 17 April, 05:45-08:00, meets SK22's dusk target. Swapped sunrise and
   sunset columns are accepted too. A file that's cut off after its last comma loses 31 May's dusk.
4. **Should a name with a line break be refused?** Add these two rows to outings.csv, with ditto marks
   for the name. They're read as one row with a quoted name, so the first outing is lost with no
   warning, and SK22 has 2 of 3 targets when it should be finished.

       SK22,",2027-05-10 05:30,2027-05-10 07:30
       SK22,",2027-05-18 20:10,2027-05-18 21:10

5. **Should names that nearly match get a warning?** Book `dee` in SK23 on 28 May 06:00-07:00, and `Dee`
   is still sent to SK13 at 06:00. So she is if one file has a no-break space after her name, which
   can't be seen.
6. **Is the limit on overlapping windows acceptable?** Take 1 to 10 June, with sunrise at 04:40, sunset
   at 21:30 and `days_apart` 0. Two 120-minute targets have `sunset+60` to `sunset+480`, and
   `sunrise-30` to `sunrise+180`. As of noon on 1 June, with Ann free from 22:00 to 08:00, the rota
   meets one target, though a second trip at 05:30-07:30 would finish the square.
7. **Is the limit on serving squares in turn acceptable?** Let only Ann be free, anywhere, on 28 May
   05:00-07:00, and Bo for SK13 on the 31st 05:00-07:00. Ann gets SK13 and nobody goes to SK22, though
   Bo could do SK13 and Ann SK22. README.md gives both of these limits.

### What else was tried

- About 6,000 random small atlases went through the built command, against a new brute-force model.
  They had ties, bookings, bad weather, travel, `shortest_visit`, midnight, a leap day and `--without`,
  but no overlap between two dates' windows. Both rota tables and the totals in `visits` all agreed.
- Odd files and options: byte order marks, line endings, other encodings, open quotes, repeated rows,
  columns and JSON keys, odd names, time formats and zones, years 0 and 9999, and huge numbers. Trips
  and remaining dates were right on the nights of both clock changes.
- The example's protocol with 800 squares and 5,000 rows of free hours, in six shapes, took at most
  2 seconds.
- A program that calls the library, with the first and last `Minute`, no squares, no targets, no free
  hours, and two squares with one name.
