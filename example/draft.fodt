<?xml version="1.0" encoding="UTF-8"?>
<office:document xmlns:office="urn:oasis:names:tc:opendocument:xmlns:office:1.0"
    xmlns:text="urn:oasis:names:tc:opendocument:xmlns:text:1.0" xmlns:dc="http://purl.org/dc/elements/1.1/"
    office:version="1.3" office:mimetype="application/vnd.oasis.opendocument.text">
 <office:body>
  <office:text>
   <text:h text:outline-level="1">Sea level</text:h>
   <text:p>Global mean sea level rose by 0.20 m between 1901 and 2018. The rate has increased since the 1960s (high confidence).</text:p>
   <text:h text:outline-level="1">Deltas</text:h>
   <text:p>Sinking land adds to the rise. Coastal flooding will become more frequent. Rice farms are the most exposed.</text:p>
   <text:h text:outline-level="1">Small islands</text:h>
   <text:p>Reefs give less shelter as they erode. Coastal flooding will become more frequent. Fresh water may turn salty.</text:p>
  </office:text>
 </office:body>
</office:document>
