// The kinds of file that a show can be saved as.
import ./ilda
import ./preview
import ./tracing { Frame }

// Each is named by its extension. None is svg, so that `-o frames/*.svg` can't overwrite a drawing.
pub type Format = ild | csv | html

pub fn Format.of_file(name: Str) -> Format? {
  extension = try name.cut_last('.').1
  Format.from_name(extension.lower_ascii())
}

pub fn Format.opening(self) -> List<u8> {
  match self {
    :ild => []
    :csv => "frame,x,y,lit,red,green,blue\n".bytes
    :html => preview.opening.text().bytes
  }
}

pub fn Format.section(
  self,
  frame: Frame,
  index: u16,
  count: u16,
  title: Str,
  losses: [Text],
) -> List<u8> {
  match self {
    :ild => ilda.section(frame, index, count)
    :csv => csv_rows(frame, Int(index) + 1).into_bytes()
    :html => preview.figure(frame, title, losses).text().bytes
  }
}

pub fn Format.ending(self, count: u16) -> List<u8> {
  match self {
    :ild => ilda.ending(count)
    :csv | :html => []
  }
}

fn csv_rows(frame: Frame, number: Int) -> Text {
  var rows = ""
  for point in frame.points {
    beam = point.beam.map(color => "1,{color.red()},{color.green()},{color.blue()}") else "0,0,0,0"
    rows.add("{number},{point.at.x},{point.at.y},{beam}\n")
  }

  rows
}

expect Format.of_file("act.2/SHOW.ILD") == :ild
expect Format.of_file(each("ild", "001.svg")) is none
