// The command line. Its comments are the text of --help.
import cli
import settings
import ./layout { KeyBits, KeyOffset, RecordSize, key_fits }

// Measures how this computer scatters records into buckets, and tunes a radix sort to suit it.
pub type Command =
  | measure(profile: cli.File, Measure)  // time each kind of pass, and save a profile
  | show(profile: cli.File, Show)  // print a profile's speeds, and where they fall off
  | plan(profile: cli.File, input: cli.File, JobOptions)  // print the plan for sorting a file
  | sort(profile: cli.File, input: cli.File, output: cli.File, JobOptions)  // sort it, and time it

pub data Measure {
  record: RecordSize,  // the size of a record
  size: ByteSize?,     // the most data to time a pass on (default: 64M)
}

pub data Show {
  size: ByteSize?,  // the amount of data to show speeds for (default: the most that was measured)
}

pub data JobOptions {
  record: RecordSize,         // the size of a record, which the profile has to be for
  key_bits: KeyBits,          // the size of the key, an unsigned number
  key_offset: KeyOffset = 0,  // where the key starts in a record
  big_endian: Bool,           // the key's first byte is its highest, as in text
  descending: Bool,           // put the highest key first (equal keys keep their original order)
  memory: ByteSize?,          // the most memory to use (default: what was available to measure)
  temp: cli.File?,            // where to keep any batches (default: the output's folder)
} where key_fits(record, key_offset, key_bits), "the key goes past the end of the record"

pub Command is cli.Cli
pub Measure is cli.Cli { record as "--record BYTES", size as "--size SIZE" }
pub Show is cli.Cli { size as "--size SIZE" }

pub JobOptions is cli.Cli {
  record as "--record BYTES"
  key_bits as "--key-bits BITS"
  key_offset as "--key-offset BYTES"
  memory as "--memory SIZE"
  temp as "--temp FOLDER"
}

pub data ByteSize { bytes: Size }

pub ByteSize is Shown {
  fn text(self) -> Text { "{@bytes}" }
}

pub ByteSize is FromText {
  misfit = "must be a size, such as 4096, 64K or 1.5G"

  fn read(text: Str) -> ByteSize? {
    ByteSize { bytes: try Size.of(try settings.SizeBase.binary.parse_size(text)) }
  }
}
