# A sensor reads the print mark on the film, and a jaw on another controller cuts there.
controller infeed
controller sealer
task read_mark on infeed every 1ms takes 100us at 0us
message mark every 1ms takes 50us
task move_jaw on sealer every 2ms takes 300us
chain cut within 1500us: read_mark -> mark -> move_jaw
