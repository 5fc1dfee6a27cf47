ride Comet
zone Europe/London

component track
test weld-survey covers track every 20 years
end
