// Short ways to write the values that tests need.
import ./host { Host }
import ./scope { Kind, Scope }

pub fn host_named(name: Str) -> Host { Host.read(name) else panic("that isn't a host name") }

pub fn scope_of(kind: Kind, name: Str) -> Scope { Scope { kind, host: host_named(name) } }
