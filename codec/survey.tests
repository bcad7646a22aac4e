test "the jobs take each frame once, and those near the join by themselves" {
  count = each(1, 2, 3, 6, 7, 17, 5000)
  var done = 0, near = 0
  for job in jobs_for(count) {
    expect job.first == done and job.end > done
    expect job.place == if done < 2 or done >= count - 4 { near } else { none }
    if job.place is not none {
      expect job.end == done + 1
      near += 1
    }

    done = job.end
  }

  expect done == count and near == min(count, 6)
}
