// Starts and stops the built server, for the scripts in test/ and slow/.
import exec
import settings

// `memory` is its limit, as in "512M".
pub type Server { process: exec.Child, memory: Setting, shows_log: Bool }

// Waits until the server says that it's ready.
pub fn Server.start(memory: Setting = "8G", shows_log: Bool = false) -> Server {
  program = settings.program("PROGRAM") else panic("PROGRAM isn't set")
  options = exec.Start {
    settings: [
      exec.EnvVar { name: "ADMIN_NAME", value: "team" },
      exec.EnvVar { name: "ADMIN_PASSWORD", value: "a long password" },
      exec.EnvVar { name: "STET_MEMORY", value: memory },
    ],
    output: :pipe,
    error: if shows_log { :inherit } else { :default },
    overrides: exec.any_environment(),
  }

  :started(process) = exec.start(program, options) else panic("the server didn't start")
  if Exec.stream(process, :output)?.next() is none { panic("the server didn't start") }
  Server { process, memory, shows_log }
}

pub fn Server.stop(self) -> exec.StopResult { exec.stop(@process, :term, 10s) }

pub fn Server.restart(edit self) {
  _ = @stop()
  self = Server.start(@memory, @shows_log)
}

pub fn Server.kill_and_restart(edit self) {
  _ = exec.stop(@process, :kill, 0s)
  self = Server.start(@memory, @shows_log)
}
