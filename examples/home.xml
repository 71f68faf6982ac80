<?xml version="1.0" encoding="UTF-8"?>
<!-- Four made-up hours in New York, on the night in 2024 when the clocks went back. -->
<feed xmlns="http://www.w3.org/2005/Atom" xmlns:espi="http://naesb.org/espi">
  <title>Green Button usage feed</title>
  <entry>
    <link rel="self" href="UsagePoint/1"/>
    <link rel="related" href="UsagePoint/1/MeterReading"/>
    <link rel="related" href="LocalTimeParameters/1"/>
    <title>12 Elm St</title>
    <content>
      <espi:UsagePoint>
        <espi:ServiceCategory><espi:kind>0</espi:kind></espi:ServiceCategory>
      </espi:UsagePoint>
    </content>
  </entry>
  <entry>
    <link rel="self" href="LocalTimeParameters/1"/>
    <content>
      <LocalTimeParameters xmlns="http://naesb.org/espi">
        <dstEndRule>B40E2000</dstEndRule>
        <dstOffset>3600</dstOffset>
        <dstStartRule>360E2000</dstStartRule>
        <tzOffset>-18000</tzOffset>
      </LocalTimeParameters>
    </content>
  </entry>
  <entry>
    <link rel="self" href="MeterReading/1"/>
    <link rel="up" href="UsagePoint/1/MeterReading"/>
    <link rel="related" href="MeterReading/1/IntervalBlock"/>
    <link rel="related" href="ReadingType/1"/>
    <content><espi:MeterReading/></content>
  </entry>
  <entry>
    <link rel="self" href="MeterReading/1/IntervalBlock/1"/>
    <link rel="up" href="MeterReading/1/IntervalBlock"/>
    <content>
      <IntervalBlock xmlns="http://naesb.org/espi">
        <interval><duration>14400</duration><start>1730606400</start></interval>
        <IntervalReading>
          <timePeriod><duration>3600</duration><start>1730606400</start></timePeriod>
          <value>512250</value>
        </IntervalReading>
        <IntervalReading>
          <timePeriod><duration>3600</duration><start>1730610000</start></timePeriod>
          <value>430000</value>
        </IntervalReading>
        <IntervalReading>
          <timePeriod><duration>3600</duration><start>1730613600</start></timePeriod>
          <value>398001</value>
        </IntervalReading>
        <IntervalReading>
          <timePeriod><duration>3600</duration><start>1730617200</start></timePeriod>
          <value>401500</value>
        </IntervalReading>
      </IntervalBlock>
    </content>
  </entry>
  <entry>
    <link rel="self" href="ReadingType/1"/>
    <content>
      <ReadingType xmlns="http://naesb.org/espi">
        <accumulationBehaviour>4</accumulationBehaviour>
        <flowDirection>1</flowDirection>
        <intervalLength>3600</intervalLength>
        <powerOfTenMultiplier>-3</powerOfTenMultiplier>
        <uom>72</uom>
      </ReadingType>
    </content>
  </entry>
</feed>
