<?xml version="1.0" encoding="UTF-8"?>
<office:document
    xmlns:office="urn:oasis:names:tc:opendocument:xmlns:office:1.0"
    xmlns:style="urn:oasis:names:tc:opendocument:xmlns:style:1.0"
    xmlns:fo="urn:oasis:names:tc:opendocument:xmlns:xsl-fo-compatible:1.0"
    xmlns:table="urn:oasis:names:tc:opendocument:xmlns:table:1.0"
    office:version="1.3" office:mimetype="application/vnd.oasis.opendocument.text">
 <office:styles>
  <style:default-style style:family="paragraph"><style:text-properties fo:font-size="9pt"/></style:default-style>
  <style:style style:name="Title" style:family="paragraph">
   <style:paragraph-properties fo:margin-bottom="0.2cm"/>
   <style:text-properties fo:font-size="18pt" fo:font-weight="bold"/>
  </style:style>
  <style:style style:name="Section" style:family="paragraph">
   <style:paragraph-properties fo:margin-top="0.5cm" fo:margin-bottom="0.2cm" fo:keep-with-next="always"/>
   <style:text-properties fo:font-size="13pt" fo:font-weight="bold"/>
  </style:style>
  <style:style style:name="Label" style:family="paragraph"><style:text-properties fo:font-weight="bold"/></style:style>
  <style:style style:name="Number" style:family="paragraph"><style:text-properties fo:font-weight="bold"/></style:style>
  <style:style style:name="Plain" style:family="paragraph"/>
  <style:style style:name="Wording" style:family="paragraph"/>
  <style:style style:name="Detail" style:family="paragraph">
   <style:paragraph-properties fo:margin-top="0.1cm"/>
   <style:text-properties fo:font-size="8pt" fo:color="#555555"/>
  </style:style>
  <style:style style:name="Quotation" style:family="text">
   <style:text-properties fo:font-weight="bold" fo:background-color="#fff2b3"/>
  </style:style>
 </office:styles>
 <office:automatic-styles>
  <style:style style:name="Table" style:family="table"><style:table-properties style:width="26.7cm" table:align="left"/></style:style>
  <style:style style:name="Narrow" style:family="table-column"><style:table-column-properties style:column-width="1.3cm"/></style:style>
  <style:style style:name="Medium" style:family="table-column"><style:table-column-properties style:column-width="3.7cm"/></style:style>
  <style:style style:name="Wide" style:family="table-column"><style:table-column-properties style:column-width="6cm"/></style:style>
  <style:style style:name="Cell" style:family="table-cell"><style:table-cell-properties fo:padding="0.1cm" fo:border="0.5pt solid #999999"/></style:style>
  <style:style style:name="collated-raised" style:family="text">
   <style:text-properties style:text-position="super 58%"/>
  </style:style>
  <style:style style:name="collated-lowered" style:family="text">
   <style:text-properties style:text-position="sub 58%"/>
  </style:style>
  <style:style style:name="collated-baseline-struck" style:family="text">
   <style:text-properties style:text-line-through-style="solid" style:text-line-through-type="single"/>
  </style:style>
  <style:style style:name="collated-raised-struck" style:family="text">
   <style:text-properties style:text-position="super 58%" style:text-line-through-style="solid" style:text-line-through-type="single"/>
  </style:style>
  <style:style style:name="collated-lowered-struck" style:family="text">
   <style:text-properties style:text-position="sub 58%" style:text-line-through-style="solid" style:text-line-through-type="single"/>
  </style:style>
  <style:page-layout style:name="Landscape">
   <style:page-layout-properties fo:page-width="29.7cm" fo:page-height="21cm" style:print-orientation="landscape"
       fo:margin-top="1.5cm" fo:margin-bottom="1.5cm" fo:margin-left="1.5cm" fo:margin-right="1.5cm"/>
  </style:page-layout>
 </office:automatic-styles>
 <office:master-styles>
  <style:master-page style:name="Standard" style:page-layout-name="Landscape"/>
 </office:master-styles>
 <office:body><office:text/></office:body>
</office:document>
