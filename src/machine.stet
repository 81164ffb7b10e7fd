// The machines that the drive can be fitted to, and the jobs that write to it in each.

pub table Machine | title: Str        | summary: Str {
  weather         | "Weather station" | "Three busy logs, and a lot that never changes."
  laptop          | "Laptop"          | "Some files are always saved together."
  build           | "Build server"    | "Every job keeps a beat of its own."
  observatory     | "Observatory"     | "The busy files change between day and night."
  print_shop      | "Print shop"      | "Each job's files are deleted together."
  film_studio     | "Film studio"     | "Previews come and go, and so does footage."
}

// When a job runs. A period is the usual number of ticks from one run to the next.
pub type Schedule =
  | once
  | always(period: Int)
  | by_day(period: Int)
  | by_night(period: Int)
  | batch(Batch)

// A batch writes one of its files each time that it runs. After the last, it deletes them all
// together, and then starts again.
pub data Batch {
  // The usual number of ticks from one of its writes to the next.
  pace: Int,
  // The usual time from its last write to the deletes. It's counted in writes, as the history is.
  hold: Int,
  // The usual number of ticks from the deletes to its first write.
  pause: Int,
  // It's idle until the game begins, so that the drives get the files that it will delete.
  waits_for_game: Bool = false,
}

// A job writes its files in order. Unless it's a batch, it writes them all each time that it runs.
pub data Job { schedule: Schedule, files: List<Text> }

// A job's files, without the repeats of those that it rewrites.
pub fn Job.distinct_files(self) -> List<Text> { Set.of(@files).keys() }

fn job(schedule: Schedule, names: Str) -> Job {
  Job { schedule, files: names.words().map(name => copy name) }
}

// It's written in the first few turns, and replaced before a well-played game ends.
const footage: Schedule = :batch(Batch { pace: 1, hold: 45, pause: 3, waits_for_game: true })

fn routine_jobs(machine: Machine) -> List<Job> {
  match machine {
    :weather => [
      job(:always(3), "wind.log"),
      job(:always(4), "temp.log"),
      job(:always(5), "rain.log"),
    ]
    :laptop => [
      job(:always(6), "swap.sys"),
      job(:always(8), "mail.db mail.idx"),
      job(:always(12), "book.tex book.pdf book.bak"),
    ]
    :build => [
      job(:always(5), "ci.log"),
      job(:always(6), "queue.db"),
      job(:always(9), "main.c main.o"),
      job(:always(12), "test.out"),
      job(:always(20), "app.exe app.sym"),
    ]
    :observatory => [
      job(:always(6), "dome.log"),
      job(:by_day(5), "sun.raw"),
      job(:by_day(7), "tour.db"),
      job(:by_night(5), "star.raw"),
      job(:by_night(7), "moon.raw"),
    ]
    :print_shop => [
      job(:always(5), "ink.log"),
      job(:batch(Batch { pace: 4, hold: 2, pause: 3 }), "card.doc card.ps card.pdf"),
      job(:batch(Batch { pace: 4, hold: 8, pause: 6 }), "menu.doc menu.jpg menu.ps menu.pdf"),
      job(:batch(Batch { pace: 4, hold: 14, pause: 6 }), "sign.doc sign.jpg sign.ps sign.pdf"),
      job(:batch(Batch { pace: 4, hold: 19, pause: 6 }), "book.doc book.jpg book.ps book.pdf"),
    ]
    :film_studio => [
      job(:always(5), "edit.log"),
      job(:batch(Batch { pace: 4, hold: 2, pause: 3 }), "pre1.mp4 pre1.wav pre1.jpg pre1.mp4"),
      job(
        :batch(Batch { pace: 4, hold: 9, pause: 4 }),
        "pre2.mp4 pre2.wav pre2.srt pre2.jpg pre2.mp4",
      ),
      job(footage, "dawn.mov dawn.wav dawn.lut dawn.xml"),
      job(footage, "city.mov city.wav city.lut city.xml"),
    ]
  }
}

// The files that are written once each, at separate times. Where there are any, they fill at least
// two blocks, which leaves a player room to do better than Sorter, who only parks one block.
table keepsakes(machine: Machine) -> Str {
  :weather     => "boot.img site.map logo.png help.txt cert.pem 98.zip 99.zip ui.ttf mast.cfg gps.db"
  :laptop      => "cat.jpg dog.jpg song.mp3 film.mkv tax.pdf cv.doc game.exe map.svg"
  :build       => "cc.exe make.exe libc.a stdio.h LICENSE v1.tar v2.tar key.pem"
  :observatory => "m1.jpg m31.jpg m42.jpg m57.jpg sky.map lens.cal os.img rota.txt ngc.db ui.ttf"
  :print_shop  => ""
  :film_studio => ""
}

pub fn Machine.jobs(self) -> List<Job> {
  routine_jobs(self) + keepsakes(self).words().map(name => job(:once, name))
}

pub fn Machine.files(self) -> List<Text> { @jobs().flat_map(job => job.distinct_files()) }

pub fn Machine.has_deletes(self) -> Bool { @jobs().any(job => job.schedule is :batch(_)) }
