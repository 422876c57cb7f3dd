import ./sample_jobs

test "removing a surface waits only for the cuts that are gripped by it" {
  job = sample_jobs.unordered_bracket()
  (face_the_top, face_off_the_stock, chamfer, cut_the_tabs) =
    (job.cut(1), job.cut(10), job.cut(12), job.cut(13))
  expect must_precede(job, face_the_top, face_off_the_stock)
  expect must_precede(job, chamfer, cut_the_tabs)
  expect not must_precede(job, face_the_top, cut_the_tabs)
  expect not must_precede(job, cut_the_tabs, cut_the_tabs)
}
