// Runs the real main on a simulated machine, for the tests in end_to_end/. The machine's clock
// starts at 09:00 UTC on Monday 1 March 2027, which is 10:00 in Lagos.
import unix
import server/scenarios { main_host, write_file }
import ./fixtures { lagos_rule }

// The logger's folder is card/, and starts empty. `zone` is a rule for TZ.
pub fn with_tool(zone: Str = lagos_rule, scene: fn()) {
  scenarios.run(
    main_since_switched_on,
    autostart: false,
    settings: ["TZ={zone}"],
    files: [(boot_id_file, "first\n")],
    () => {
      main_host().run_function(() => io.make_folders("card"))
      scene()
    },
  )
}

pub const boot_id_file = "/proc/sys/kernel/random/boot_id"

// The simulated machine's uptime goes on through a power cut. So `switch_on` saves what it was in
// this file, and the program is given the time since.
const switched_on_file = "switched_on"

type SinceSwitchedOn { zero: Int }

SinceSwitchedOn is unix.Process {
  fn read_clock(self, which: unix.SystemClock) -> Int {
    unix.Process.read_clock(which) - if which is :since_boot { @zero } else { 0 }
  }

  forward pid,
    user,
    group,
    identity,
    groups,
    is_alive,
    resource_limit,
    priority,
    host_name,
    program_name,
    program_path,
    system,
    uname,
    cpu_count,
    cpus,
    resource_usage
}

fn main_since_switched_on() -> u8 {
  saved = io.read_text(switched_on_file) catch _ { "0" }
  with unix.Process = SinceSwitchedOn {
    zero: saved.to_int() else panic("switch_on saves a number"),
  } {
    main()
  }
}

pub fn switch_on() {
  now = main_host().run_function(() => unix.Process.read_clock(:since_boot))
  write_file(switched_on_file, "{now}")
  write_file(boot_id_file, "{now}\n")
}
