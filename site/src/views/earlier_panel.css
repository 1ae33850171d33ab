li > div { min-width: 0; overflow-wrap: anywhere }
.figures {
  display: -webkit-box;
  -webkit-box-orient: vertical;
  -webkit-line-clamp: 3;
  overflow: hidden;
  white-space: normal;
}
