// The actions that the models of holds and links draw.
import file_details
import io
import server/scenarios { main_host, write_file }
import ./machine { on_machine }
import ./uploads { chmod_final, deliver, rename_away_and_back, write_in_place }

// What may be done to the final name, or in place of that. Each model draws the ones that it's
// about.
pub type Action =
  | deliver
  | write_in_place
  | write_unreported
  | remove
  | rename_away_and_back
  | make_again
  | replace
  | open
  | close
  | chmod
  | edit_command
  | leave_alone

// Another program, which may have the final file open for writing.
pub data Writer { file: io.File? = none }

pub fn Writer.open(edit self) {
  on_machine(() => { @file = io.open_to_write("in/sales.csv") })
}

pub fn Writer.close(edit self) {
  on_machine(() => if @file.take() is some(file) { file.close() })
}

// What the actions have left under the final name. If it's a link, that leads to in/week1.csv.
pub data FinalName { file: Text? = none, is_link: Bool = false, writer: Writer = Writer {} }

// `text` is what's written, by an action that writes something new.
pub fn FinalName.act(edit self, action: Action, text: Str) {
  match action {
    :deliver => {
      deliver(text)
      @file = text
      @writer.close()
    }
    :write_in_place => {
      write_in_place(text)
      @file = text
    }
    :write_unreported => @write_unreported()
    :remove => {
      on_machine(() => io.remove("in/sales.csv"))
      @file = none
      @writer.close()
    }
    :rename_away_and_back => if @file is not none { rename_away_and_back() }
    :make_again => {
      on_machine(() => io.remove("in/sales.csv"))
      @make_at("in/sales.csv")
    }
    :replace => {
      @make_at("in/new")
      on_machine(() => io.rename("in/new", "in/sales.csv"))
    }
    :open => if @file is not none and @writer.file is none { @writer.open() }
    :close => @writer.close()
    :chmod => if @file is not none { chmod_final(@is_link) }
    :edit_command => write_file("/bin/forecast", text)
    :leave_alone => {}
  }
}

// Adds a row or takes it off again, as another machine would on a shared disk.
fn FinalName.write_unreported(edit self) {
  before = @file else return
  text = if before.strip_suffix("cot,2\n") is some(rest) { copy rest } else { before + "cot,2\n" }
  main_host().edit_disk(disk => { disk.files["in/sales.csv"] = copy text.bytes })
  @file = text
}

// Makes another link or file that's just like it.
pub fn FinalName.make_at(self, path: Path) {
  text = @file else panic("there's a file to copy")
  on_machine(() => if @is_link {
    file_details.make_symlink("week1.csv", path)
  } else {
    io.save(path, text)
  })
}
