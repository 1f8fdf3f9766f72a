# A flow wrapper: film runs past a print-mark sensor, is sealed and cut, and each pack is weighed.

controller infeed
controller motion
controller sealer

task read_mark      on infeed every 1ms  takes 80us
task read_tension   on infeed every 2ms  takes 120us
task drive_unwinder on infeed every 2ms  takes 150us
task weigh_pack     on infeed every 10ms takes 400us

task correct_cut    on motion every 1ms  takes 220us
task hold_tension   on motion every 2ms  takes 300us
task judge_weight   on motion every 10ms takes 450us

task drive_knife    on sealer every 1ms  takes 140us
task heat_jaws      on sealer every 5ms  takes 350us
task drive_rejector on sealer every 10ms takes 200us

message mark        every 1ms  takes 40us
message knife_angle every 1ms  takes 40us
message tension     every 2ms  takes 60us
message torque      every 2ms  takes 60us
message weight      every 10ms takes 120us
message verdict     every 10ms takes 40us

chain cut    within 600us: read_mark -> mark -> correct_cut -> knife_angle -> drive_knife
chain film   within 1ms:   read_tension -> tension -> hold_tension -> torque -> drive_unwinder
chain reject within 3ms:   weigh_pack -> weight -> judge_weight -> verdict -> drive_rejector
