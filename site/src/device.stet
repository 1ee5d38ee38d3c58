// Finds the GPU. A browser may take it away, as after a long sleep, and then have none for a while.
import gpu

// This is none while the page is looking.
pub var has_gpu: Bool? = none

// What was made for one GPU is of no use on the next.
pub var gpus_found = 0

task find_gpu {
  loop {
    @has_gpu = await gpu.start()
    if @has_gpu == true {
      @gpus_found += 1
      await gpu.lost()
      @has_gpu = none
    }

    await sleep(2s)
  }
}
