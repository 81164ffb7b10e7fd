// The machines that the drive can be fitted to, and the jobs that write to it in each.

pub table Level | title: Str        | summary: Str {
  weather       | "Weather station" | "Three busy logs, and a lot that never changes."
  laptop        | "Laptop"          | "Some files are always saved together."
  build         | "Build server"    | "Every job keeps a beat of its own."
  observatory   | "Observatory"     | "The busy files change between day and night."
}

// When a job runs. A period is the usual number of writes from one run to the next.
pub type Schedule = once | always(period: Int) | by_day(period: Int) | by_night(period: Int)

// Each time that a job runs, it writes all of its files in order.
pub data Job { schedule: Schedule, files: List<Text> }

fn job(schedule: Schedule, names: Str) -> Job {
  Job { schedule, files: names.words().map(name => copy name) }
}

// Files that are written once each, at separate times.
fn keepsakes(names: Str) -> List<Job> { names.words().map(name => job(:once, name)) }

pub fn Level.jobs(self) -> List<Job> {
  match self {
    :weather => [
      job(:always(3), "wind.log"),
      job(:always(4), "temp.log"),
      job(:always(5), "rain.log"),
    ]
      + keepsakes(
        "boot.img site.map logo.png help.txt cert.pem 1998.zip 1999.zip font.ttf mast.cfg gps.dat"
      )
    :laptop => [
      job(:always(4), "swap.sys"),
      job(:always(8), "mail.db mail.idx"),
      job(:always(12), "book.tex book.pdf book.bak"),
    ] + keepsakes("cat.jpg dog.jpg song.mp3 film.mkv tax.pdf cv.doc game.exe map.svg")
    :build => [
      job(:always(4), "ci.log"),
      job(:always(6), "queue.db"),
      job(:always(9), "main.c main.o"),
      job(:always(12), "test.out"),
      job(:always(20), "app.exe app.sym app.sig"),
    ] + keepsakes("cc.exe libc.a LICENSE stdio.h v1.tar v2.tar key.pem")
    :observatory => [
      job(:always(6), "dome.log"),
      job(:by_day(4), "sun.raw"),
      job(:by_day(7), "tour.db tour.idx"),
      job(:by_night(4), "star.raw"),
      job(:by_night(7), "moon.raw moon.fit"),
    ] + keepsakes("lens.cal sky.map m31.jpg m42.jpg mars.jpg boot.img rota.txt")
  }
}

pub fn Level.files(self) -> List<Text> { @jobs().flat_map(job => job.files) }
