// What an enrollment is for, and which page loads that covers.
import json { Json }
import ./host { Host }

// The pages of one host, the pages of a domain and its subdomains, or any page that embeds a script
// from one host.
pub type Kind = host | domain | script
pub Kind is Json

pub data Scope { kind: Kind, host: Host }

// `scripts` has the hosts of the scripts that asked for the feature on that page.
pub fn Scope.covers(self, page: Host, scripts: [Host]) -> Bool {
  match @kind {
    :host => page == @host
    :domain => page.is_within(@host)
    :script => scripts.has(@host)
  }
}

// Whether it takes in the pages or scripts that `name` serves.
pub fn Scope.includes(self, name: Host) -> Bool {
  claim result == @covers(name, [name])

  match @kind {
    :host | :script => name == @host
    :domain => name.is_within(@host)
  }
}
