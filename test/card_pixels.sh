#!/bin/sh
# A card mustn't change by a pixel while a reply is pressed, since a flash would give the reply away.
# A page test can't read a color, so this takes pictures in Chromium and compares them.
set -eu

pictures=tmp/screenshots
rm -f "$pictures"/pixels-*.png

# The steps are in site/src/photographer.tests.
stet eval site/src/app.stet --for 5m <<'END'
import ./photographer { Device, photograph_a_card, photograph_a_spoken_question }
import ./rules/questions { Question }
photograph_a_card(each(Question.housing, Question.custody), each(Device.laptop, Device.tablet))
photograph_a_spoken_question(each(Device.laptop, Device.tablet))
END

status=0

# `expect same|different SCENE COUNT` compares that many pictures with the scene's picture at rest.
expect() {
  wanted=$1 scene=$pictures/pixels-$2 count=$3
  set -- "$scene"-*.png
  if [ ! -f "$scene-rest.png" ] || [ $# -ne $((count + 1)) ]; then
    echo "FAILED: $scene should have a picture at rest, and $count more"
    status=1
    return
  fi

  for picture; do
    [ "$picture" = "$scene-rest.png" ] && continue
    if cmp -s "$scene-rest.png" "$picture"; then found=same; else found=different; fi
    if [ $found != "$wanted" ]; then
      echo "FAILED: $picture and $scene-rest.png: wanted $wanted, found $found"
      status=1
    fi
  done
}

# There are four pictures of each reply.
for device in laptop tablet; do
  expect same housing-$device 16
  expect same custody-$device 20

  # A spoken answer's button does sink, which shows that the pictures can catch a press.
  expect different spoken-$device 1
done

exit $status
