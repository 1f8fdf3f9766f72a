// Plans that the tests of several subjects share.

pub const small_plan = """
  controller infeed
  controller sealer
  controller idle
  task read_mark on infeed every 1ms takes 100us at 900us
  message mark every 1ms takes 50us at 0us
  task move_jaw on sealer every 2ms takes 301us
  chain cut within 1451us: read_mark -> mark -> move_jaw

  """

pub fn latin1_plan() -> List<u8> { concat(["controller F", [u8(0xfc)], "ller"]) }

pub fn for_each_axis(count: Int, lines: fn(Int) -> Text) -> Text {
  List.filled_by(count, index => lines(index + 1)).join("")
}

pub const with_slow_log = """
  controller infeed
  controller motion
  controller sealer
  task read_tension on infeed every 2000us takes 120us at 394us
  task weigh_pack on infeed every 10000us takes 400us at 1994us
  task correct_cut on motion every 1000us takes 220us at 61us
  task hold_tension on motion every 2000us takes 300us at 591us
  task judge_weight on motion every 10000us takes 450us at 3591us
  task drive_knife on sealer every 1000us takes 140us at 321us
  message mark every 1000us takes 40us at 21us
  message knife_angle every 1000us takes 40us at 281us
  message tension every 2000us takes 60us at 514us
  message torque every 2000us takes 60us at 1061us
  message weight every 10000us takes 120us at 2394us
  task log on sealer every 60000000us takes 100us at 520us

  """

pub const slow_chain = """
  task s on motion every 60000000us takes 100us
  message m every 60000000us takes 200us
  task c on sealer every 60000000us takes 400us
  message n every 60000000us takes 200us
  task d on infeed every 60000000us takes 200us
  chain new within 1200us: s -> m -> c -> n -> d

  """
