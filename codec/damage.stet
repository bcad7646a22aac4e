// Why a file can't be opened.

pub type Damaged =
  | wrong_format
  | truncated
  | trailing_bytes
  | bad_checksum
  | bad_header
  | bad_frame(Int)

Damaged is Shown {
  fn text(self) -> Text {
    match self {
      :wrong_format => "this isn't an ambience file"
      :truncated => "the file is incomplete"
      :trailing_bytes => "there's more data after the end of the file"
      :bad_checksum => "the file doesn't match its checksum"
      :bad_header => "the file's header is impossible"
      :bad_frame(frame) => "frame {frame} of the file is impossible"
    }
  }
}
