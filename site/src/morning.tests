import ./helpers { schedule_of }

test "a morning has to be possible, and has to make her sit" {
  expect Morning.of(schedule_of([:halter, :bell, :sneeze]), [[:bell, :sneeze]]) is not none
  expect Morning.of(schedule_of([:bell, :halter, :sneeze]), [[:bell, :sneeze]]) is none
  expect Morning.of(schedule_of([:sneeze, :halter, :bell]), [[:bell, :sneeze]]) is none
}
