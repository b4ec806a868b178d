// Why a block counts a drop neither early nor too late.

part of player

// `whole` is the player's performance, once it has come to its end.
pub proof fn reports_in_time(player: Player, whole: Performance, time: Time) {
  spec performance = player.performance
  spec rate = player.sample_rate

  require player.is_up_to_date(), goes_on_from(whole, performance), whole.next_start() is none

  spec due = performance.sparks.count(spark => spark.is_altered())
    + unfired_between(whole.score, whole.sparks, 0, time)
  claim if player.frame <= frame_at(time, rate) { player.reported() <= due }
  claim if frame_at(time - 1 + whole.rig.longest_wait(), rate) < player.frame {
    player.reported() >= due
  }

  spec now = time_of(player.frame, rate)
  prove whole.backlog(time) == 0
  if player.frame <= frame_at(time, rate) { altered_grows(performance, now, time) }

  if frame_at(time - 1 + whole.rig.longest_wait(), rate) < player.frame {
    altered_grows(performance, time, now)
    prove performance.backlog(time) == 0
    more_sparks_leave_fewer(whole.score, performance.sparks, whole.sparks, time)
  }
}

proof fn more_sparks_leave_fewer(score: [Note], some_sparks: [Spark], all: [Spark], time: Time) {
  require some_sparks.is_prefix_of(all)

  claim unfired_between(score, all, 0, time) <= unfired_between(score, some_sparks, 0, time)
}
