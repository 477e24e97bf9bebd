// A batch's folder, which holds everything about one stack of paper.
//
//     form.json           the fields
import io
import json
import ./form { Form }

pub type Refusal = already_a_batch

pub Refusal is Shown {
  fn text(self) -> LogLine {
    match self {
      :already_a_batch => "that folder already holds a batch"
    }
  }
}

pub fn create(folder: Path, form: Form) {
  io.make_folders(folder)
  io.save_new("{folder}/form.json", json.encode(form)) catch io.Error { reason: :exists, .. } {
    fail Refusal.already_a_batch
  }
}
