// The text that the commands print.
import printf
import unicode { format_table }
import ./batches { Batches }
import ./falloff
import ./layout { DigitBits, RecordSize }
import ./plan { Choice, Job, Plan }
import ./profile { Profile }
import ./scatter { Method, RecordCount }
import ./sorter { Outcome }

// Shows the speed of each kind of pass over this many records, and where it falls off.
pub fn speeds(profile: Profile, records: RecordCount) -> Text {
  require records > 0

  record_size = profile.record_size
  choices = plan.choices_for(profile, Batches.new(records, 1)).sorted_by(choice => choice.bits)
  curves = choices.group_by(choice => method_name(record_size, choice.method))

  var text = "Nanoseconds for each {record_size}-byte record, in one pass over "
  text.add("{size_text(records * record_size)}. A * marks a row's fastest.\n\n")
  text.add(speed_table(choices, curves, records))
  text.add("\nWhere speed falls off:\n")
  var rows = List<List<Text>>()
  for name, curve in curves { rows.push(["  {name}", falloff_text(curve, records)]) }
  text.add(format_table(rows, []))
  text
}

fn speed_table(choices: [Choice], curves: Map<Text, List<Choice>>, records: RecordCount) -> Text {
  var heading: List<Text> = ["bits", "buckets"]
  heading.append(curves.keys())
  var rows = [heading].list()
  for alike in choices.chunks_by(choice => choice.bits) {
    bits = alike[0].bits
    var row: List<Text> = ["{bits}", buckets_text(bits)]
    for _, curve in curves {
      row.push(match curve.first_where(choice => choice.bits == bits) {
        none => "-"
        some(choice) => {
          mark = if alike.all(other => choice.cost <= other.cost) { "*" } else { "" }
          "{mark}{per_record(choice, records)}"
        }
      })
    }

    rows.push(row)
  }

  format_table(rows, List.filled(2 + curves.size, unicode.Align.right))
}

fn falloff_text(curve: [Choice], records: RecordCount) -> Text {
  falloffs = falloff.find(curve)
  if falloffs.is_empty() { return "nowhere" }
  places = falloffs.map(fall => {
    times = "{per_record(fall.fastest, records)} to {per_record(fall.slower, records)}"
    "{buckets_text(fall.slower.bits)} buckets ({times})"
  })

  "at {places.join(", ")}"
}

pub fn plan_text(job: Job, chosen: Plan) -> Text {
  job_text(job, chosen) + format_table(plan_rows(job, chosen), plan_alignments)
}

// Shows the plan with each pass's actual time beside its predicted one.
pub fn comparison(job: Job, chosen: Plan, outcomes: [Outcome]) -> Text {
  require outcomes.size == chosen.passes.size

  var rows = plan_rows(job, chosen), total = 0s
  rows[0].append(["actual", "difference"])
  for index, outcome in outcomes {
    edit row = rows[index + 1]
    row.append(actual_cells(chosen.passes[index].choice.cost, outcome.time))
    if outcome.effect is :already_in_order { row.push("nothing to move") }
    total += outcome.time
  }

  rows[outcomes.size + 1].append(actual_cells(chosen.cost, total))
  job_text(job, chosen) + format_table(rows, plan_alignments)
}

pub fn merging_text(time: Duration) -> Text {
  "\nMerging and saving took {time_text(i128(time.micros()) * 1000)}.\n"
}

fn actual_cells(predicted: i128, time: Duration) -> List<Text> {
  actual = i128(time.micros()) * 1000
  if predicted == 0 { return [time_text(actual), "-"] }
  percent = (100 * (actual - predicted)).div_round(predicted, :half_even)
    else panic("the prediction isn't 0")
  [time_text(actual), if percent > 0 { "+{percent}%" } else { "{percent}%" }]
}

const plan_alignments: List<unicode.Align> = [:left, :right, :right, :left, :right, :right, :right]

fn job_text(job: Job, chosen: Plan) -> Text {
  layout = job.layout
  records = "{job.records.with_commas()} x {layout.record_size} B"
  direction = if layout.direction is :descending { ", descending" } else { "" }
  key = "{layout.key_bits.with_noun("bit", "bits")}{direction}"
  memory = "{size_text(chosen.memory(job))} of {size_text(job.memory)}"
  "Records: {records}. Key: {key}. Memory: {memory}.\n"
    + batches_text(chosen.batches, layout.record_size)
    + "\n"
}

fn batches_text(batches: Batches, record_size: RecordSize) -> Text {
  if batches.count == 1 { return "" }
  noun = if batches.largest == 1 { "record" } else { "records" }
  sizes = "{batches.count.with_commas()} of up to {batches.largest.with_commas()} {noun}"
  "Batches: {sizes}. Temporary space: {size_text(batches.records * record_size)}.\n"
}

// Returns a heading, a row for each pass, and the total.
fn plan_rows(job: Job, chosen: Plan) -> List<List<Text>> {
  var rows: List<List<Text>> = [["pass", "key bits", "buckets", "method", "predicted"]]
  for index, pass in chosen.passes {
    choice = pass.choice
    rows.push([
      "{index + 1}",
      "{pass.first_bit}-{pass.first_bit + choice.bits - 1}",
      buckets_text(choice.bits),
      method_name(job.layout.record_size, choice.method),
      time_text(choice.cost),
    ])
  }

  rows.push(["total", "", "", "", time_text(chosen.cost)])
  rows
}

fn time_text(nanoseconds: i128) -> Text { "{(F64(nanoseconds) / 1e6).to_fixed(3)} ms" }

fn per_record(choice: Choice, records: RecordCount) -> Text {
  (F64(choice.cost) / F64(records)).to_fixed(2)
}

fn method_name(record_size: RecordSize, method: Method) -> Text {
  match method {
    :direct => "direct"
    :staged(_) => "staged {scatter.block_size(record_size, method)} B"
  }
}

fn buckets_text(bits: DigitBits) -> Text { (1 << bits).with_commas() }

pub fn size_text(bytes: Int) -> Text { printf.format_size(bytes, :binary) }
