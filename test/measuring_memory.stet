// Measures as if little memory were available, and checks that the whole process stays within it.
// The command asks the machine how much there is, so this calls the code behind it instead.
import cores
import error
import exec
import io
import /src/measure

data Case { record_size: Int, data_mib: Int, available_mib: Int }

// Most have just enough memory for some kind of pass, or for some number of cores.
const cases = [
  Case { record_size: 8, data_mib: 1, available_mib: 15 },
  Case { record_size: 8, data_mib: 4, available_mib: 40 },
  Case { record_size: 64, data_mib: 8, available_mib: 93 },
  Case { record_size: 64, data_mib: 16, available_mib: 330 },
  Case { record_size: 64, data_mib: 32, available_mib: 167 },
  Case { record_size: 32_769, data_mib: 8, available_mib: 29 },

  // These reached or passed the limit, when huge pages and the rounding of pages weren't counted.
  Case { record_size: 16, data_mib: 32, available_mib: 348 },
  Case { record_size: 32_769, data_mib: 32, available_mib: 92 },
]

fn peak_memory() -> Int {
  status = io.read_text("/proc/self/status")
  line = status.lines().first_where(each => each.starts_with("VmHWM:")) else panic("no VmHWM")
  digits = line.words().get(1) else panic("VmHWM has no number")
  (digits.to_int() else panic("VmHWM isn't a number")) << 10
}

fn check(case: Case) {
  records = (case.data_mib << 20) / case.record_size
  available = case.available_mib << 20
  _ = measure.measure(case.record_size, records, available, cores.count(), _ => {})
  peak = peak_memory()
  if peak > available { fail error.other("{case} took {peak >> 10} KiB") }
}

// A process has only one peak, so each case is run in one of its own.
fn main() {
  if Env.args().first() is some(index) {
    return check(cases[index.to_int() else panic("the argument is a case's index")])
  }

  many_cores = exec.Start { settings: [exec.EnvVar { name: "STET_CORES", value: "8" }] }
  for index in 0..cases.size {
    _ = exec.output("/proc/self/exe {index}", many_cores, timeout: 5m)
  }
}
