# Fires when the spikes of one tick add up to 100. It remembers nothing.
program gate
  below in 100 done
  fire
done:
end

# Leaky integrate-and-fire. It gathers spikes over time, and rests after it fires.
program integrator
  decay v 32          # The potential loses an eighth on each tick.
  leak a 1            # a counts down the rest.
  atleast a 1 done
  add v in
  max v 0
  below v 100 done
  fire
  set v 0
  set a 2
done:
end
