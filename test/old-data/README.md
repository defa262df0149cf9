# Old data
The server wrote these two data folders at commit 0737020, and src/scenes/old_data.tests opens them. Don't make them again with a later build. Each lacks only state.room, which is spare space. Their walks expire just after 19:00 UTC on 2027-01-07, so a test has to set its clock.

**killed/** is what `kill -9` left after these commands:

    staff  PLACE north gate
           PLACE chapel junction
           PLACE pond junction
           PATH ramp north chapel 200 level
           PATH lane chapel pond 100 level
           GRAVE ada chapel 120 Ada Byrne
           GRAVE bo chapel 60 Bo Cole
           ENROLL family byrne
           ENROLL visitor vic
           ENROLL visitor wes
    byrne  REQUEST ada
           REQUEST bo
    vic    WALK north 600 any
           PHOTO bo bo.jpg

**stopped/** is what a clean shutdown left after the same commands, and then these:

    staff  GRAVE cy pond 50 Someone
    byrne  REQUEST cy
    staff  GRAVE dot pond 50 Someone
    byrne  REQUEST dot
    staff  ENROLL visitor zoe
    zoe    WALK north 650 any
           MISSING cy
           END
    wes    WALK north 900 any
           MISSING cy
           MISSING dot
    staff  GRAVE dot chapel 500 Someone
