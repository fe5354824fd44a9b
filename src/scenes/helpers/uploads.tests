// The sample files, and what an uploader does with them.
import file_changes
import file_details
import io
import server/scenarios { write_file }
import ./machine { on_machine }

pub const header = "product,units\n"
pub const old_file = "{header}bed,1\nsofa,2\ndesk,3\n"
pub const new_file = "{header}bed,10\nsofa,200\ndesk,30\n"
pub const half_file = "{header}bed,10\nsofa,2"

pub const partial = "in/sales.csv.part"

pub fn upload_more(text: Str, path: Path = "in/sales.csv.part") {
  on_machine(() => io.open_to_write(path).add(text))
}

pub fn finish_upload() { on_machine(() => io.rename(partial, "in/sales.csv")) }

pub fn deliver(file: Str) {
  write_file(partial, file)
  finish_upload()
}

pub fn write_in_place(text: Str) {
  on_machine(() => file_changes.create("in/sales.csv").add(text))
}

pub fn rename_away_and_back() {
  on_machine(() => io.rename("in/sales.csv", "in/aside"))
  on_machine(() => io.rename("in/aside", "in/sales.csv"))
}

// Unlike the shell's chmod, the library's doesn't follow a link.
pub fn chmod_final(is_link: Bool = false) {
  target: Path = if is_link { "in/week1.csv" } else { "in/sales.csv" }
  on_machine(() => file_details.chmod(target, 0o644))
}
