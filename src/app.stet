// The state of the interface, and what each choice does to it. It knows nothing about the screen.
import ./drive { BlockId, Drive, Refusal }

const files: List<Text> = ["app.log", "cat.jpg", "app.log", "todo.txt"]

pub type App {
  pub readonly drive: Drive,
  // Why the last choice was refused, if it was.
  pub readonly refusal: Refusal? = none,
}

pub fn App.new() -> App { App { drive: Drive.new() } }

pub fn App.incoming(self) -> Text { files[@drive.writes % files.size] }

pub fn App.choose(edit self, block: BlockId) {
  @refusal = none
  @drive.write(@incoming(), block) catch refusal { @refusal = refusal }
}
