// The machines that the drive can be fitted to, and the jobs that write to it in each.

pub table Level | title: Str        | summary: Str {
  weather       | "Weather station" | "Three busy logs, and a lot that never changes."
  laptop        | "Laptop"          | "Some files are always saved together."
  build         | "Build server"    | "Every job keeps a beat of its own."
  observatory   | "Observatory"     | "The busy files change between day and night."
}

// When a job runs. A period is the usual number of ticks from one run to the next.
pub type Schedule = once | always(period: Int) | by_day(period: Int) | by_night(period: Int)

// Each time that a job runs, it writes all of its files in order.
pub data Job { schedule: Schedule, files: List<Text> }

fn job(schedule: Schedule, names: Str) -> Job {
  Job { schedule, files: names.words().map(name => copy name) }
}

fn routine_jobs(level: Level) -> List<Job> {
  match level {
    :weather => [
      job(:always(3), "wind.log"),
      job(:always(4), "temp.log"),
      job(:always(5), "rain.log"),
    ]
    :laptop => [
      job(:always(6), "swap.sys"),
      job(:always(8), "mail.db mail.idx"),
      job(:always(12), "book.tex book.pdf book.bak"),
    ]
    :build => [
      job(:always(5), "ci.log"),
      job(:always(6), "queue.db"),
      job(:always(9), "main.c main.o"),
      job(:always(12), "test.out"),
      job(:always(20), "app.exe app.sym"),
    ]
    :observatory => [
      job(:always(6), "dome.log"),
      job(:by_day(5), "sun.raw"),
      job(:by_day(7), "tour.db"),
      job(:by_night(5), "star.raw"),
      job(:by_night(7), "moon.raw"),
    ]
  }
}

// The files that are written once each, at separate times. They fill at least two blocks, which
// leaves a player room to do better than Sorter, who only parks one block of them.
table keepsakes(level: Level) -> Str {
  :weather     => "boot.img site.map logo.png help.txt cert.pem 98.zip 99.zip ui.ttf mast.cfg gps.db"
  :laptop      => "cat.jpg dog.jpg song.mp3 film.mkv tax.pdf cv.doc game.exe map.svg"
  :build       => "cc.exe make.exe libc.a stdio.h LICENSE v1.tar v2.tar key.pem"
  :observatory => "m1.jpg m31.jpg m42.jpg m57.jpg sky.map lens.cal os.img rota.txt ngc.db ui.ttf"
}

pub fn Level.jobs(self) -> List<Job> {
  routine_jobs(self) + keepsakes(self).words().map(name => job(:once, name))
}

pub fn Level.files(self) -> List<Text> { @jobs().flat_map(job => job.files) }
