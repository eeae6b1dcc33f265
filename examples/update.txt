# The state of a firmware image in a car's update controller.
width 32

state ERASED = 0xFFFFFFFF   # what blank flash holds
state ZEROED = 0x00000000   # what cleared memory holds
state FACTORY = 0x5AC3A53C  # already in cars
state UNVERIFIED
state APPROVED
state REJECTED

apart * * 6
apart APPROVED * 10
apart APPROVED UNVERIFIED 12

clear ERASED -> UNVERIFIED -> APPROVED
clear UNVERIFIED -> REJECTED
