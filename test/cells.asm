# The programs that the tests share, in src/ and here. A name means the same in all of them.

# Does nothing, and costs nothing.
program idle
end

# Fires whenever it runs, for one instruction.
program relay
  fire
end

# Fires when the spikes of one tick add up to 100, which is a shape's default weight.
program gate
  below in 100 done
  fire
done:
end

# Fires when they add up to more than 0.
program positive
  below in 1 done
  fire
done:
end

# Fires when they add up to b, which is for a `set` line to choose.
program picky
  below in b done
  fire
done:
end

# Gathers spikes over time, and fires at 100.
program counter
  add v in
  below v 100 done
  fire
  set v 0
done:
end

# The same, but it loses half on each tick.
program leaky
  decay v 128
  add v in
  below v 100 done
  fire
  set v 0
done:
end

# The rest gather spikes and never fire. This one loses 1 on each tick.
program hold
  leak v 1
  add v in
end

# Loses 40 on each tick.
program drain
  leak v 40
  add v in
end

# Has the slowest leak in v, and the slowest decay in a.
program memory
  leak v 1
  decay a 1
  add v in
  add a in
end
