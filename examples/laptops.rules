# A starting point for a workshop's own rules.

# If rules for two outcomes hold, the one that's higher here wins. So safety comes first.
outcome isolate "Keep it unplugged, and put it in the fire-safe box."
outcome strip   "Remove the drive for wiping, and put the rest on the parts shelf."
outcome repair  "Write the fault on its label, and put it on the repair shelf."
outcome reuse   "Put it in the queue for wiping and a fresh install."

# With the laptop unplugged.
check swollen 5s "Is the battery swollen, so that the case or the touchpad bulges?"
check casing 10s "What state are the case and the hinges in?" one of sound, loose, broken
check liquid 15s "Are there stains or corrosion around the keys or the ports?"
check year 20s "What year of manufacture is on the label?" from 1990 to 2100

# A time includes getting ready, so the checks that need power take longer than turning it on.
check powers_on 30s "Does it turn on with a bench charger? Don't try if it may be swollen."
check screen 45s "How does the screen look when it's on?" one of good, marked, cracked, blank
check locked 1m "Does it ask for a firmware password or a company sign-in?"
check memory_gb 1m30s "How many GB of memory does the setup screen show?" from 0 to 256
check monitor 2m "Does it show a picture on the bench monitor?"
check battery_health 3m "What battery health does the test stick show, in percent?" from 0 to 100
check keys_work 4m "Do the touchpad and all the keys work?"
check drive_passes 10m "Does the drive pass the test stick's self-test?"

ageing if year < 2019

dead_board if not powers_on and liquid
dead_board if powers_on and screen is blank and not monitor

bad_screen if powers_on and screen is cracked
bad_screen if powers_on and screen is blank

costly_fault if bad_screen
costly_fault if casing is broken
costly_fault if not powers_on

cheap_fault if casing is loose
cheap_fault if powers_on and memory_gb < 8
cheap_fault if powers_on and battery_health < 60
cheap_fault if powers_on and not keys_work
cheap_fault if powers_on and not drive_passes

isolate if swollen
  because "It's a fire risk. Don't plug it in, and tell a repairer now."

strip if year < 2015
  because "It's too old to get security updates."
strip if dead_board
  because "A main board costs more than the laptop is worth."
strip if powers_on and locked
  because "We can't lift a lock that the donor left on."
strip if ageing and costly_fault
  because "Costly parts go to newer machines."

repair if costly_fault
repair if cheap_fault

otherwise reuse
  because "Nothing that we test for is wrong with it."
