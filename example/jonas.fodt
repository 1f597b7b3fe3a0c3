<?xml version="1.0" encoding="UTF-8"?>
<office:document xmlns:office="urn:oasis:names:tc:opendocument:xmlns:office:1.0"
    xmlns:text="urn:oasis:names:tc:opendocument:xmlns:text:1.0" xmlns:dc="http://purl.org/dc/elements/1.1/"
    office:version="1.3" office:mimetype="application/vnd.oasis.opendocument.text">
 <office:body>
  <office:text>
   <text:h text:outline-level="1">Sea level</text:h>
   <text:p>Global mean sea level rose by 0.20 m between 1901 and 2018. The rate has increased since the 1960s (<office:annotation office:name="a"><dc:creator>Jonas Lindqvist</dc:creator><dc:date>2026-10-21T14:02:40</dc:date><text:p>The evidence supports more than this.</text:p></office:annotation>medium confidence<office:annotation-end office:name="a"/>).</text:p>
   <text:p><office:annotation office:name="b"><dc:creator>Jonas Lindqvist</dc:creator><dc:date>2026-10-21T14:05:03</dc:date><text:p>This needs a citation.</text:p></office:annotation>Tide gauges are unreliable before 1950.<office:annotation-end office:name="b"/> Satellites now cover most of the ocean.</text:p>
   <text:h text:outline-level="1">Impacts</text:h>
   <text:p><office:annotation office:name="c"><dc:creator>Jonas Lindqvist</dc:creator><dc:date>2026-10-21T14:09:51</dc:date><text:p>How much more frequent?</text:p></office:annotation>Coastal flooding will become more frequent.<office:annotation-end office:name="c"/></text:p>
  </office:text>
 </office:body>
</office:document>
