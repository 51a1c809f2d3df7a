// When a watch or a storm runs out, new buttons take the place of one that the player may be about
// to press. They take no presses until the player has had time to notice.
pub const grace_time = 700ms

pub helper grace_period() {
  pub live is_running = begin.running

  pub action begin() {
    restart if running

    await sleep(grace_time)
  }
}
