// The command line. Its comments are the text of --help.
import cli
import settings
import ./layout { RecordSize }

// Measures how this computer scatters records into buckets, and tunes a radix sort to suit it.
pub type Command =
  | measure(profile: cli.File, Measure)  // time each kind of pass, and save a profile
  | show(profile: cli.File, Show)        // print a profile's speeds, and where they fall off

pub data Measure {
  record: RecordSize,  // the size of a record
  size: ByteSize?,     // the most data to time a pass on (default: 64M)
}

pub data Show {
  size: ByteSize?,  // the amount of data to show speeds for (default: the most that was measured)
}

pub Command is cli.Cli
pub Measure is cli.Cli { record as "--record BYTES", size as "--size SIZE" }
pub Show is cli.Cli { size as "--size SIZE" }

pub data ByteSize { bytes: Size }

pub ByteSize is Shown {
  fn text(self) -> Text { "{@bytes}" }
}

pub ByteSize is FromText {
  misfit = "must be a size, such as 4096, 64K or 1.5G"

  fn read(text: Str) -> ByteSize? {
    ByteSize { bytes: try Size.of(try settings.SizeBase.binary.parse_size(text)) }
  }
}
