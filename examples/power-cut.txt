# Keeps a write that's cut short from being read as another state.
width 32

state ERASED = 0xFFFFFFFF
state UNVERIFIED
state APPROVED
state REJECTED
state FACTORY

apart * * 4
apart REJECTED * 14

clear ERASED -> UNVERIFIED
clear ERASED -> APPROVED
clear ERASED -> REJECTED

guard * 4
guard APPROVED 8
