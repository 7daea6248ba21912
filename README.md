# Wire harness rework queue

An HTTP service that turns failed wire harness tests into repair jobs.
