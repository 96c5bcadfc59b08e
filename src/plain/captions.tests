test describe {
  0                 => "no pins"
  spots.of([5])     => "pin 5"
  spots.of([10, 7]) => "pins 7 10"
  spots.all         => "all ten pins"
}
