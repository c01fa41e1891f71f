// Closets for the other tests.
import ./closet { Closet }
import ./closet_file

// Hosts a, b and c have 4G each, and only a and c have the radio.
pub fn three_hosts(services: [Str]) -> Closet {
  hosts = "host a; memory 4G; device radio; host b; memory 4G; host c; memory 4G; device radio"
  closet_of("{hosts}; service {services.join("; service ")}")
}

// Reads a closet file that has semicolons for line breaks.
pub fn closet_of(lines: Str) -> Closet {
  closet_file.parse(lines.replace(";", "\n")) catch _ { panic("a test's closet is valid") }
}
