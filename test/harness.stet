// Starting the built server, for the scripts.
import exec
import io
import settings

pub const small_memory = exec.Variable { name: "STET_MEMORY", value: "512M" }
pub const huge_quota = exec.Variable { name: "DAILY_SCENES", value: "1000000" }

pub fn launch(variables: [exec.Variable]) -> exec.Child {
  program = settings.program("PROGRAM") else panic("PROGRAM isn't set")
  admin: List<exec.Variable> = [
    exec.Variable { name: "ADMIN_NAME", value: "root" },
    exec.Variable { name: "ADMIN_PASSWORD", value: "a long password" },
  ]

  options = exec.Start {
    output: :pipe,
    error: :inherit,
    env: admin + variables,
    overrides: exec.any_environment(),
  }

  :started(server) = exec.start(program, options) else panic("the server didn't start")
  server
}

// Starts the server, and waits until it says that it's ready.
pub fn start(variables: [exec.Variable]) -> exec.Child {
  server = launch(variables)
  if Exec.stream(server, :output)?.next() is none { panic("the server didn't start") }
  server
}

// Puts the files that an older build saved where the server will open them.
pub fn unpack(saved_files: [(Str, [u8])]) {
  io.make_folders("data")
  for (name, contents) in saved_files { io.save("data/{name}", contents) }
}
